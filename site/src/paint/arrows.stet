// The arrows from each worm to those that it would startle, and a hint's supposed chain.
import browser
import ../arc { Arc, Head, longest_head }
import ../layout { between }
import ../scene { Scene }
import ./shapes { Pen, alarm_red, curve, fill, ink, line, move, stroke, stroke_dashed }

pub data PaintedArrow { arc: Arc, head: Head, color: Text, width: F64, is_dashed: Bool }

// Arrows shrink less than the reef does, so that a phone shows which way they point.
pub fn arrows_to_paint(scene: Scene, scale: F64) -> List<PaintedArrow> {
  boldness = (0.45 / scale).clamp(1.0, 1.5)
  (scene.arrows.filter(arrow => not scene.chain.has(arrow)) + scene.chain).map(arrow => {
    is_supposed = scene.chain.has(arrow)
    (color, width) = match scene.style_of(arrow) {
      _ if is_supposed => ("#ff8af0", 5.0)
      :wrong => (alarm_red, 4.5)
      :live => ("#d9fbff", 3.5)
      :idle if scene.selected == some(arrow.listener) => ("#a5d8e2", 3.0)
      :idle => ("#8dbac4", 2.4)
    }

    PaintedArrow {
      arc: arrow.arc,
      head: arrow.arc.head(min((12.0 + width * 1.3) * boldness, longest_head)),
      color,
      width: width * boldness,
      is_dashed: is_supposed,
    }
  })
}

// A dark edge sets an arrow off from any plume that it crosses.
pub fn paint_shaft(pen: Pen, arrow: PaintedArrow) {
  PaintedArrow { arc, head, color, width, is_dashed } = arrow
  pen.begin_path()
  move(pen, arc.from)
  curve(pen, arc.via, between(head.left, head.right, 0.5))
  stroke(pen, "rgb(3 24 33 / 0.7)", width + 4.0)
  if is_dashed { stroke_dashed(pen, color, width) } else { stroke(pen, color, width) }
}

pub fn paint_head(pen: Pen, arrow: PaintedArrow) {
  pen.begin_path()
  move(pen, arrow.head.tip)
  line(pen, arrow.head.left)
  line(pen, arrow.head.right)
  pen.close_path()
  stroke(pen, ink, 4.5)
  fill(pen, arrow.color)
}
