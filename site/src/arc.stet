// The curve that an arrow follows from one worm to another.
import ./grid { Cell }
import ./layout { Plate, Point, between, center_of, largest_name_size, plate_of }

// How much an arc may bow, as shares of its length. The first that misses every worm is used.
const bows = [0.15, 0.05, 0.27, 0.4]

// These are for when all of those would put the head on one of the listener's neighbors.
const odd_bows = [-0.14, -0.25, 0.55, -0.38, 0.7, -0.55]
const room_for_a_worm = 46.0
const tube_radius = 29.0

pub const longest_head = 23.0

// A quadratic Bézier curve.
pub data Arc { from: Point, via: Point, to: Point }

// The corners of an arrow's head.
pub data Head { tip: Point, left: Point, right: Point }

// As a rule an arc bows to its own left, so a pair that run opposite ways stay apart.
pub fn arc_between(source: Cell, listener: Cell, occupied: [Cell]) -> Arc {
  (from, to) = (center_of(source), center_of(listener))

  if source.distance_to(listener) == 1 {
    return bowed(from, to, swing_to_neighbor(to - from)).trimmed([])
  }

  others = occupied.filter(cell => cell != source and cell != listener).map(cell => center_of(cell))
  neighbors = occupied.filter(cell => cell.distance_to(listener) == 1)
  for shares in [bows[..], odd_bows[..]] {
    best = shares
      .map(bow => bowed_by(from, listener, bow))
      .filter(arc => not neighbors.any(cell => arc.has_head_on_worm(cell)))
      .max_by(arc => arc.clearance(others))
    if best is some(arc) { return arc }
  }

  bowed_by(from, listener, bows[0])
}

// The upper of two diagonal neighbors has its name between them. So one arc swings out to the upper
// one's side, and the other comes round under the name to the lower one's.
fn swing_to_neighbor(way: Point) -> F64 {
  if way.y.abs() < 1.0 { 32.0 } else if way.x * way.y < 0.0 { 78.0 } else { -78.0 }
}

fn bowed_by(from: Point, listener: Cell, bow: F64) -> Arc {
  to = center_of(listener)
  bowed(from, to, 8.0 + (to - from).length() * bow).trimmed([widest_plate(listener)])
}

// `swing` is to the arc's own left.
fn bowed(from: Point, to: Point, swing: F64) -> Arc {
  left = Point { x: to.y - from.y, y: from.x - to.x } / (to - from).length()
  Arc { from, via: between(from, to, 0.5) + left * swing, to }
}

// Room for a name such as "Cleo ↔3" on a phone, so an arrow stays put whichever worm is picked.
fn widest_plate(cell: Cell) -> Plate { plate_of(cell, 7, largest_name_size) }

// An arrow stops short of both tubes, and its head stops short of the names too.
fn Arc.trimmed(self, names: [Plate]) -> Arc {
  step = 3.0 / (@to - @from).length()
  var start = 0.0, end = 1.0
  while (@at(start) - @from).length() < tube_radius { start += step / 3.0 }
  while (@at(end) - @to).length() < tube_radius { end -= step / 3.0 }
  while @part(start, end).has_head_on(names) { end -= step }
  @part(start, end)
}

pub fn Arc.head(self, length: F64) -> Head {
  neck = between(@to, @via, length / (@via - @to).length())
  barb = Point { x: neck.y - @to.y, y: @to.x - neck.x } * 0.45
  Head { tip: @to, left: neck - barb, right: neck + barb }
}

fn Arc.has_head_on_worm(self, cell: Cell) -> Bool {
  Head { tip, left, right } = @head(longest_head)
  @has_head_on([widest_plate(cell)])
    or [tip, left, right].any(corner => (corner - center_of(cell)).length() < tube_radius)
}

fn Arc.has_head_on(self, names: [Plate]) -> Bool {
  Head { tip, left, right } = @head(longest_head)
  names.any(name => name.covers(tip) or name.covers(left) or name.covers(right))
}

// How near the arc comes to any of the places. Beyond a worm's room, it makes no difference.
fn Arc.clearance(self, places: [Point]) -> Int {
  var nearest = room_for_a_worm
  for tenth in 2..=8 {
    point = @at(F64(tenth) / 10.0)
    for place in places { nearest = min(nearest, (place - point).length()) }
  }

  nearest.to_int_clamped(0, 100)
}

// The point that's this share of the way along.
pub fn Arc.at(self, share: F64) -> Point { @blend(share, share) }

fn Arc.part(self, start: F64, end: F64) -> Arc {
  Arc { from: @at(start), via: @blend(start, end), to: @at(end) }
}

// De Casteljau's construction, with a different share for each of its two rounds.
fn Arc.blend(self, first: F64, second: F64) -> Point {
  between(between(@from, @via, first), between(@via, @to, first), second)
}
