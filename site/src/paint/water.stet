// The water behind the reef: sunbeams, and drifting specks.
import browser
import ../layout { Point }
import ./shapes { Pen, circle, fill, scatter }

const sunbeam_count = 6
const speck_count = 45

pub fn paint_water(pen: Pen, size: Point, seconds: F64) {
  light = pen.create_linear_gradient(0, 0, 0, size.y * 0.9)
  light.add_color_stop(0, "rgb(170 245 240 / 0.075)")
  light.add_color_stop(1, "rgb(170 245 240 / 0)")
  pen.fill_style = light
  for sunbeam in 0..sunbeam_count { paint_sunbeam(pen, size, sunbeam, seconds) }
  for speck in 0..speck_count { paint_speck(pen, size, speck, seconds) }
}

fn paint_sunbeam(pen: Pen, size: Point, sunbeam: Int, seconds: F64) {
  sway = (seconds * 0.17 + F64(sunbeam) * 2.1).sin()
  top = size.x * ((F64(sunbeam) + scatter(sunbeam, 0)) / F64(sunbeam_count) + 0.02 * sway)
  width = size.x * (0.025 + 0.05 * scatter(sunbeam, 1))
  bottom = top - size.y * (0.3 + 0.04 * sway)
  pen.begin_path()
  pen.move_to(top, 0)
  pen.line_to(top + width, 0)
  pen.line_to(bottom + width * 2.6, size.y)
  pen.line_to(bottom, size.y)
  pen.fill()
}

fn paint_speck(pen: Pen, size: Point, speck: Int, seconds: F64) {
  nearness = scatter(speck, 2)
  fallen = scatter(speck, 3) + seconds * (0.004 + 0.01 * nearness)
  center = Point {
    x: size.x * scatter(speck, 4) + 14.0 * (seconds * 0.3 + F64(speck)).sin(),
    y: size.y * (fallen - fallen.floor()),
  }

  circle(pen, center, 0.6 + 1.3 * nearness)
  fill(pen, "rgb(210 250 245 / {0.08 + 0.2 * nearness})")
}
