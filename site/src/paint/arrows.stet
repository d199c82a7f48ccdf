// The arrows from each worm to those that it would startle.
import browser
import ../grid { Cell }
import ../layout { Point, center_of }
import ./shapes { Pen, curve, fill, line, move, stroke }

// Each arrow bows to its own left, so a pair that run opposite ways stay apart.
pub data Arc { from: Point, via: Point, to: Point }

pub fn arc_between(source: Cell, listener: Cell) -> Arc {
  (from, to) = (center_of(source), center_of(listener))
  length = (to - from).length()
  left = Point { x: to.y - from.y, y: from.x - to.x } / length
  whole = Arc { from, via: (from + to) / 2.0 + left * (8.0 + length * 0.15), to }
  whole.part(gap_at(from, whole.via, 27.0) / length, 1.0 - gap_at(to, whole.via, 30.0) / length)
}

// An arrow stops short of a tube, and shorter still if it passes below, where the name is.
fn gap_at(end: Point, via: Point, least: F64) -> F64 {
  downward = (via.y - end.y) / (via - end).length()
  least + 36.0 * (downward - 0.15).clamp(0.0, 0.6)
}

// The point that's this share of the way along.
pub fn Arc.at(self, share: F64) -> Point { @blend(share, share) }

fn Arc.part(self, start: F64, end: F64) -> Arc {
  Arc { from: @at(start), via: @blend(start, end), to: @at(end) }
}

// De Casteljau's construction, with a different share for each of its two rounds.
fn Arc.blend(self, first: F64, second: F64) -> Point {
  between(between(@from, @via, first), between(@via, @to, first), second)
}

fn between(from: Point, to: Point, share: F64) -> Point { from + (to - from) * share }

pub fn paint_arrow(pen: Pen, arc: Arc, color: Str, width: F64) {
  neck = between(arc.to, arc.via, (9.0 + width * 1.5) / (arc.via - arc.to).length())
  barb = Point { x: neck.y - arc.to.y, y: arc.to.x - neck.x } * 0.5
  pen.begin_path()
  move(pen, arc.from)
  curve(pen, arc.via, neck)
  stroke(pen, "rgb(3 24 33 / 0.35)", width + 3.0)
  stroke(pen, color, width)
  pen.begin_path()
  move(pen, arc.to)
  line(pen, neck + barb)
  line(pen, neck - barb)
  pen.close_path()
  stroke(pen, "rgb(3 24 33 / 0.35)", 3.0)
  fill(pen, color)
}
