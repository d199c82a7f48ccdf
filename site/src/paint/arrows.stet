// The arrows from each worm to those that it would startle.
import browser
import ../arc { Arc }
import ../layout { Point, between }
import ./shapes { Pen, curve, fill, line, move, stroke, stroke_dashed }

pub fn paint_arrow(pen: Pen, arc: Arc, color: Str, width: F64, is_dashed: Bool = false) {
  neck = between(arc.to, arc.via, (9.0 + width * 1.5) / (arc.via - arc.to).length())
  barb = Point { x: neck.y - arc.to.y, y: arc.to.x - neck.x } * 0.5
  pen.begin_path()
  move(pen, arc.from)
  curve(pen, arc.via, neck)
  stroke(pen, "rgb(3 24 33 / 0.35)", width + 3.0)
  if is_dashed { stroke_dashed(pen, color, width) } else { stroke(pen, color, width) }
  pen.begin_path()
  move(pen, arc.to)
  line(pen, neck + barb)
  line(pen, neck - barb)
  pen.close_path()
  stroke(pen, "rgb(3 24 33 / 0.35)", 3.0)
  fill(pen, color)
}
