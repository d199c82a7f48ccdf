// What a touch showed: who was touched, each rock's count, and where the notes or marks go wrong.
import browser
import ../grid { Cell }
import ../layout { Point, center_of }
import ../names { rock_of }
import ../scene { Tally }
import ../verdict { Conflict }
import ./shapes {
  Pen, alarm_red, clash_orange, fill, hexagons, ink, pill, stroke, stroke_dashed, write,
}

pub fn paint_tally(pen: Pen, tally: Tally, cell: Cell, is_in_conflict: Bool) {
  at = center_of(cell)
  color = if is_in_conflict { alarm_red } else { "hsl({rock_of(tally.rock).hue} 95% 80%)" }
  pill(pen, at, 86.0, 62.0)
  fill(pen, if is_in_conflict { "#5a1210" } else { "rgb(3 24 33 / 0.9)" })
  stroke(pen, color, 2.5)
  write(pen, rock_of(tally.rock).title, at + Point { y: -16.0 }, 16.0, color)
  write(pen, "{tally.ducked}/{tally.population}", at + Point { y: 10.0 }, 31.0, "white")
}

pub fn paint_conflict(pen: Pen, cell: Cell, seconds: F64) {
  hexagons(pen, [cell])
  fill(pen, "rgb(255 70 50 / {0.5 + 0.15 * (seconds * 4.0).sin()})")
  stroke(pen, alarm_red, 4.0)
}

pub fn paint_clash(pen: Pen, cell: Cell, seconds: F64) {
  hexagons(pen, [cell])
  fill(pen, "rgb(255 160 40 / {0.55 + 0.15 * (seconds * 4.0).sin()})")
  stroke_dashed(pen, clash_orange, 6.0)
}

// Rings a rock's sign, and hangs from it the number that the marks lead to, against the count.
pub fn paint_sign_clash(pen: Pen, cell: Cell, clash: Conflict) {
  numbers: Text = match clash {
    :too_many(_, at_least, counted) => "{at_least} > {counted}"
    :too_few(_, at_most, counted) => "{at_most} < {counted}"
    else => return
  }

  pill(pen, center_of(cell), 90.0, 66.0)
  stroke_dashed(pen, clash_orange, 6.0)
  at = center_of(cell) + Point { y: 42.0 }
  pill(pen, at, 84.0, 30.0)
  fill(pen, clash_orange)
  write(pen, numbers, at + Point { y: 1.0 }, 25.0, ink)
}

// A diver's glove, whose finger rests on the rim of the tube.
pub fn paint_finger(pen: Pen, cell: Cell, seconds: F64) {
  tip = center_of(cell) + Point { x: 10.0, y: -25.0 }
  pen.save()
  pen.translate(tip.x, tip.y)
  pen.rotate(0.55)
  pen.translate(0, -2.0 * (1.0 + (seconds * 2.5).sin()))
  parts = [
    (Point { x: 6.0, y: -33.0 }, 28.0, 24.0),
    (Point { x: -11.0, y: -27.0 }, 8.0, 15.0),
    (Point { x: 16.0, y: -25.0 }, 8.0, 16.0),
    (Point { x: 8.0, y: -23.0 }, 8.0, 17.0),
    (Point { x: -1.0, y: -15.0 }, 9.0, 30.0),
  ]

  // Every outline goes down first, so that only the edge of the whole glove is left.
  for (center, width, height) in parts {
    pill(pen, center, width, height)
    stroke(pen, ink, 4.0)
  }

  for (center, width, height) in parts {
    pill(pen, center, width, height)
    fill(pen, "white")
  }

  pill(pen, Point { x: 5.0, y: -47.0 }, 27.0, 9.0)
  stroke(pen, ink, 4.0)
  fill(pen, "#5fd8e8")
  pen.restore()
}
