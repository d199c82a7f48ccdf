// The curve that an arrow follows from one worm to another.
import ./grid { Cell }
import ./layout { Point, between, center_of }

// How much an arc may bow, as shares of its length. The first that misses every worm is used.
const bows = [0.15, 0.05, 0.27, 0.4]
const room_for_a_worm = 46.0

// A quadratic Bézier curve.
pub data Arc { from: Point, via: Point, to: Point }

// Each arc bows to its own left, so a pair that run opposite ways stay apart.
pub fn arc_between(source: Cell, listener: Cell, occupied: [Cell]) -> Arc {
  (from, to) = (center_of(source), center_of(listener))
  length = (to - from).length()
  left = Point { x: to.y - from.y, y: from.x - to.x } / length
  others = occupied.filter(cell => cell != source and cell != listener).map(cell => center_of(cell))
  whole = bows
      .map(bow => Arc { from, via: between(from, to, 0.5) + left * (8.0 + length * bow), to })
      .max_by(arc => arc.clearance(others))
    else panic("there are no bows")
  whole.part(gap_at(from, whole.via, 27.0) / length, 1.0 - gap_at(to, whole.via, 30.0) / length)
}

// How near the arc comes to any of the places. Beyond a worm's room, it makes no difference.
fn Arc.clearance(self, places: [Point]) -> Int {
  var nearest = room_for_a_worm
  for tenth in 2..=8 {
    point = @at(F64(tenth) / 10.0)
    for place in places { nearest = min(nearest, (place - point).length()) }
  }

  nearest.to_int_clamped(0, 100)
}

// An arrow stops short of a tube, and shorter still if it passes below, where the name is.
fn gap_at(end: Point, via: Point, least: F64) -> F64 {
  downward = (via.y - end.y) / (via - end).length()
  least + 36.0 * (downward - 0.15).clamp(0.0, 0.6)
}

// The point that's this share of the way along.
pub fn Arc.at(self, share: F64) -> Point { @blend(share, share) }

fn Arc.part(self, start: F64, end: F64) -> Arc {
  Arc { from: @at(start), via: @blend(start, end), to: @at(end) }
}

// De Casteljau's construction, with a different share for each of its two rounds.
fn Arc.blend(self, first: F64, second: F64) -> Point {
  between(between(@from, @via, first), between(@via, @to, first), second)
}
