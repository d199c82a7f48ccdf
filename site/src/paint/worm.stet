// One tube worm. These paint around (0, 0), which the caller has moved to the middle of its cell.
import browser
import math { pi }
import ../layout { Point, toward }
import ../mark { Mark }
import ./shapes {
  Pen, circle, curve, fill, ink, line, move, oval, pencil, scatter, stroke, stroke_dashed,
}

const mouth = Point { y: -17.0 }
const feather_count = 11
const feather_length = 55.0
const paper = "#fbf3df"

// `openness` runs from 0, when the plume is inside the tube, to 1.
pub data Pose { worm: Int, hue: Int, openness: F64, is_pale: Bool, mark: Mark?, seconds: F64 }

pub fn paint_worm(pen: Pen, pose: Pose) {
  oval(pen, Point { x: 3.0, y: 27.0 }, 30.0, 9.0)
  fill(pen, "rgb(0 10 18 / 0.35)")
  if pose.mark is some(mark) { paint_mark(pen, mark) }
  paint_tube(pen)
  if pose.mark is none and pose.openness > 0.03 { paint_plume(pen, pose) }
  paint_face(pen, pose)
}

fn paint_tube(pen: Pen) {
  shell = pen.create_linear_gradient(-24, 0, 24, 0)
  shell.add_color_stop(0, "#d9ccb2")
  shell.add_color_stop(0.35, "#fbf3df")
  shell.add_color_stop(1, "#b7a98f")
  pen.begin_path()
  pen.move_to(-22, mouth.y)
  pen.quadratic_curve_to(-19, 6, -25, 24)
  pen.quadratic_curve_to(0, 37, 25, 24)
  pen.quadratic_curve_to(19, 6, 22, mouth.y)
  pen.fill_style = shell
  pen.fill()
  oval(pen, mouth, 22.0, 8.5)
  fill(pen, "#140f18")
  stroke(pen, "#fff9ea", 3.0)
}

fn paint_plume(pen: Pen, pose: Pose) {
  length = feather_length * pose.openness
  hue = F64(pose.hue) + 22.0 * (scatter(pose.worm, 1) - 0.5)
  bands = pen.create_radial_gradient(0, mouth.y, 0, 0, mouth.y, length + 4.0)
  bands.add_color_stop(0.2, "hsl({hue - 12.0} 85% 48%)")
  bands.add_color_stop(0.55, "hsl({hue} 100% 66%)")
  bands.add_color_stop(0.68, "hsl({hue + 10.0} 100% 90%)")
  bands.add_color_stop(0.8, "hsl({hue} 100% 68%)")
  bands.add_color_stop(1, "hsl({hue + 14.0} 100% 84%)")
  pen.save()
  if pose.is_pale { pen.stroke_style = "rgb(225 240 245 / 0.38)" } else { pen.stroke_style = bands }
  trace_feathers(pen, pose, length)
  pen.line_width = 2
  pen.stroke()

  // A wide line in very short dashes makes the barbs along each feather.
  pen.line_cap = :butt
  pen.set_line_dash([1.5, 1.7])
  pen.line_width = 8.5 * pose.openness
  pen.stroke()
  pen.restore()
}

// A mark is a paper fan where the plume would be. It's as large as one, so that it shows on a
// phone. A plume is sketched on it if the worm stayed out, and it's penciled over if the worm
// ducked.
fn paint_mark(pen: Pen, mark: Mark) {
  pen.begin_path()
  move(pen, mouth + Point { y: 8.0 })
  pen.arc(mouth.x, mouth.y, 50, -pi / 2.0 - 1.05, -pi / 2.0 + 1.05)
  pen.close_path()
  fill(pen, if mark == :ducked { pencil } else { paper })
  stroke_dashed(pen, if mark == :ducked { paper } else { pencil }, 4.0)

  pen.begin_path()
  match mark {
    :ducked => {
      move(pen, mouth + Point { x: -16.0, y: -35.0 })
      line(pen, mouth + Point { y: -19.0 })
      line(pen, mouth + Point { x: 16.0, y: -35.0 })
      stroke(pen, paper, 8.0)
    }
    :stayed => {
      for feather in -2..=2 {
        move(pen, mouth)
        line(pen, mouth + toward(F64(feather) * 0.38 - pi / 2.0) * 39.0)
      }

      stroke(pen, pencil, 4.0)
    }
  }
}

fn trace_feathers(pen: Pen, pose: Pose, length: F64) {
  time = pose.seconds + 9.0 * scatter(pose.worm, 2)
  fan = 1.2 * pose.openness * pose.openness + 0.04 * (time * 0.9).sin()
  pen.begin_path()
  for feather in 0..feather_count {
    side = 2.0 * F64(feather) / F64(feather_count - 1) - 1.0
    sway = 0.09 * (time * 1.1).sin() + 0.035 * (time * 2.3 + side * 3.0).sin()
    root = mouth + Point { x: side * 8.0 }
    move(pen, root)
    curve(
      pen,
      root + toward(side * fan * 0.62 - pi / 2.0) * (length * 0.62),
      root + toward(side * fan + sway - pi / 2.0) * (length * (1.0 - 0.17 * side * side)),
    )
  }
}

// A worm that's out has a head above the rim. One that has ducked is two eyes in the dark.
fn paint_face(pen: Pen, pose: Pose) {
  center = mouth + Point { y: -6.0 * pose.openness }
  if pose.openness > 0.3 {
    oval(pen, center, 14.0, 11.0 * pose.openness)
    fill(pen, if pose.is_pale { "#74878f" } else { "hsl({pose.hue} 80% 56%)" })
  }

  is_blinking = (pose.seconds * 0.6 + 20.0 * scatter(pose.worm, 3)).sin() > 0.999
  glance = Point { x: 1.3 * (pose.seconds * 0.5 + F64(pose.worm)).sin() }
  for side in [-1.0, 1.0] {
    eye = center + Point { x: 6.0 * side }
    oval(pen, eye, 4.4, if is_blinking { 0.7 } else { 3.6 + 1.2 * pose.openness })
    fill(pen, "white")
    if is_blinking { continue }
    circle(pen, eye + glance, 2.2)
    fill(pen, ink)
  }
}
