// The arrows from each worm to those that it would startle.
import browser
import ../grid { Cell }
import ../layout { Point, center_of }
import ./shapes { Pen, curve, fill, line, move, stroke }

// Each arrow bows to its own left, so a pair that run opposite ways stay apart.
pub data Arc { from: Point, via: Point, to: Point }

pub fn arc_between(source: Cell, listener: Cell) -> Arc {
  (from, to) = (center_of(source), center_of(listener))
  length = (to - from).length()
  left = Point { x: to.y - from.y, y: from.x - to.x } / length
  via = (from + to) / 2.0 + left * (4.0 + length * 0.17)
  Arc { from: short_of(from, via, 29.0), via, to: short_of(to, via, 33.0) }
}

fn short_of(end: Point, via: Point, gap: F64) -> Point {
  end + (via - end) * (gap / (via - end).length())
}

pub fn paint_arrow(pen: Pen, arc: Arc, color: Str, width: F64) {
  neck = short_of(arc.to, arc.via, 9.0 + width * 1.5)
  barb = Point { x: neck.y - arc.to.y, y: arc.to.x - neck.x } * 0.5
  pen.begin_path()
  move(pen, arc.from)
  curve(pen, arc.via, neck)
  stroke(pen, "rgb(3 24 33 / 0.35)", width + 3.0)
  stroke(pen, color, width)
  pen.begin_path()
  move(pen, arc.to)
  line(pen, neck + barb)
  line(pen, neck - barb)
  pen.close_path()
  stroke(pen, "rgb(3 24 33 / 0.35)", 3.0)
  fill(pen, color)
}
