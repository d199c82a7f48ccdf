// Shapes that several parts of the picture use.
import browser
import math { tau }
import ../grid { Cell }
import ../layout { Point, corner_of }

pub type Pen = CanvasRenderingContext2D

pub const ink = "#04202b"
pub const alarm_red = "#ff7a68"
pub const clash_orange = "#ffb04d"
pub const gold = "#ffd773"
pub const pencil = "#0a5f8a"

pub fn move(pen: Pen, to: Point) { pen.move_to(to.x, to.y) }
pub fn line(pen: Pen, to: Point) { pen.line_to(to.x, to.y) }
pub fn curve(pen: Pen, via: Point, to: Point) { pen.quadratic_curve_to(via.x, via.y, to.x, to.y) }

pub fn fill(pen: Pen, color: Str) {
  pen.fill_style = color
  pen.fill()
}

pub fn stroke(pen: Pen, color: Str, width: F64) {
  pen.stroke_style = color
  pen.line_width = width
  pen.stroke()
}

// What's only guessed or supposed is drawn in dashes.
pub fn stroke_dashed(pen: Pen, color: Str, width: F64) {
  pen.save()
  pen.line_cap = :butt
  pen.set_line_dash([10.0, 7.0])
  stroke(pen, color, width)
  pen.restore()
}

pub fn oval(pen: Pen, center: Point, radius_x: F64, radius_y: F64) {
  pen.begin_path()
  pen.ellipse(center.x, center.y, radius_x, radius_y, 0, 0, tau)
}

pub fn circle(pen: Pen, center: Point, radius: F64) { oval(pen, center, radius, radius) }

pub fn pill(pen: Pen, center: Point, width: F64, height: F64) {
  pen.begin_path()
  pen.round_rect(
    center.x - width / 2.0,
    center.y - height / 2.0,
    width,
    height,
    min(height / 2.0, 17.0),
  )
}

// Begins a path that has each of the cells.
pub fn hexagons(pen: Pen, cells: [Cell]) {
  pen.begin_path()
  for cell in cells {
    move(pen, corner_of(cell, 0))
    for corner in 1..6 { line(pen, corner_of(cell, corner)) }
    pen.close_path()
  }
}

pub fn write(pen: Pen, text: Str, at: Point, size: F64, color: Str) {
  pen.font = "700 {size}px ui-rounded, system-ui, sans-serif"
  pen.text_align = :center
  pen.text_baseline = :middle
  pen.fill_style = color
  Lettering.write(pen, text, at)
}

// A player deduces from what's written on the reef, so it goes through a port, where tests read it.
pub port Lettering {
  write(pen: Pen, text: Str, at: Point)
}

pub data CanvasLettering {}

pub CanvasLettering is Lettering {
  fn write(self, pen: Pen, text: Str, at: Point) { pen.fill_text(text, at.x, at.y) }
}

// A number from 0 to 1 that looks random, and is the same on every frame.
pub fn scatter(seed: Int, which: Int) -> F64 {
  wild = (F64(seed) * 12.9898 + F64(which) * 78.233).sin() * 43758.5453
  wild - wild.floor()
}
