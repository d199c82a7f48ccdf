// Where things go in the picture. Its units are hundredths of a cell's width, with y pointing down.
import math { tau }
import ./grid { Cell, Seabed }

pub const cell_width = 100.0
const row_height = 86.6025
const corner_radius = 57.735

// The top margin leaves room for the first row's plumes.
const side_margin = 12.0
const top_margin = 92.0
const bottom_margin = 78.0

pub data Point { x: F64 = 0.0, y: F64 = 0.0 }
pub Point is vector

pub fn Point.length(self) -> F64 { @x.hypot(@y) }

pub fn toward(angle: F64) -> Point { Point { x: angle.cos(), y: angle.sin() } }

pub fn between(from: Point, to: Point, share: F64) -> Point { from + (to - from) * share }

pub fn size_of(seabed: Seabed) -> Point {
  Point {
    x: F64(seabed.columns) * cell_width + 2.0 * side_margin,
    y: F64(seabed.rows - 1) * row_height + top_margin + bottom_margin,
  }
}

pub fn center_of(cell: Cell) -> Point {
  Point {
    x: side_margin + (F64(cell.q) + F64(cell.r) / 2.0 + 0.5) * cell_width,
    y: top_margin + F64(cell.r) * row_height,
  }
}

// Names shrink less than the reef does, so that they can be read on a phone. This is their limit.
pub const largest_name_size = 23.0

// The plate under a worm's tube, which has its name.
pub data Plate { center: Point, width: F64, height: F64 }

pub fn plate_of(cell: Cell, letters: Int, size: F64) -> Plate {
  Plate {
    center: center_of(cell) + Point { y: 33.0 + size * 0.55 },
    width: size * (0.6 * F64(letters) + 0.9),
    height: size * 1.35,
  }
}

// A plate's ends are round.
pub fn Plate.covers(self, point: Point) -> Bool {
  away = point - @center
  Point { x: max(0.0, away.x.abs() - (@width - @height) / 2.0), y: away.y }.length() < @height / 2.0
}

// A side runs from the corner with its number to the next, and faces the neighbor with its number.
pub fn corner_of(cell: Cell, corner: Int) -> Point {
  center_of(cell) + toward((F64(corner) - 0.5) * tau / 6.0) * corner_radius
}
