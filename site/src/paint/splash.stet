// What a replay adds: a ripple from each worm that ducks, and a spark along each arrow it sets off.
import browser
import ../layout { Point }
import ./shapes { Pen, circle, fill, oval, scatter, stroke }

const ripple_seconds = 1.1

pub fn paint_ripple(pen: Pen, center: Point, seed: Int, seconds: F64) {
  share = seconds / ripple_seconds
  if share >= 1.0 { return }
  fade = (1.0 - share) * (1.0 - share)
  for lag in [1.0, 0.7] {
    circle(pen, center, (25.0 + 130.0 * share.sqrt()) * lag)
    stroke(pen, "rgb(215 250 255 / {0.8 * fade * lag})", 1.0 + 6.0 * fade)
  }

  for bubble in 0..6 {
    rise = 25.0 + share * (45.0 + 70.0 * scatter(seed, bubble))
    drift = 60.0 * (scatter(seed, bubble + 6) - 0.5) * share.sqrt()
    circle(pen, center + Point { x: drift, y: -rise }, 2.0 + 4.0 * scatter(seed, bubble + 12))
    stroke(pen, "rgb(225 252 255 / {1.0 - share})", 1.5)
  }
}

pub fn paint_spark(pen: Pen, at: Point) {
  glow = pen.create_radial_gradient(at.x, at.y, 0, at.x, at.y, 26)
  glow.add_color_stop(0.2, "white")
  glow.add_color_stop(0.35, "rgb(160 245 255 / 0.7)")
  glow.add_color_stop(1, "rgb(160 245 255 / 0)")
  circle(pen, at, 26.0)
  pen.fill_style = glow
  pen.fill()
}
