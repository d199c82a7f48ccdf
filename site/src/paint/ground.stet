// The sand and the rocks. They never move, so they're painted once and kept.
import browser
import ../grid { Cell }
import ../layout { Point, center_of, corner_of, toward }
import ../names { rock_of }
import ../reef { Reef }
import ./shapes { Pen, circle, curve, fill, hexagons, line, move, oval, scatter, stroke }

const rock_height = 13.0

pub fn paint_ground(pen: Pen, reef: Reef) {
  cells = reef.id.level.seabed().cells()
  hexagons(pen, cells)
  fill(pen, "rgb(150 215 205 / 0.07)")
  stroke(pen, "rgb(170 230 220 / 0.13)", 1.5)
  for cell in cells {
    if reef.rock_at(cell) is none { paint_sand(pen, cell) }
  }

  covered = cells.filter(cell => reef.rock_at(cell) is not none)
  pen.save()
  pen.translate(4, rock_height + 9.0)
  hexagons(pen, covered)
  fill(pen, "rgb(0 12 20 / 0.3)")
  pen.restore()

  // Cells come row by row, so each column of stone hides the foot of the one behind it.
  for cell in cells {
    if reef.rock_at(cell) is some(rock) { paint_stone(pen, cell, rock_of(rock).hue) }
  }

  paint_cracks(pen, reef, covered)
}

// A crack runs wherever two rocks meet, so that they can be told apart without their colors.
fn paint_cracks(pen: Pen, reef: Reef, covered: [Cell]) {
  pen.begin_path()
  for cell in covered {
    for side, neighbor in cell.neighbors() {
      if not covered.has(neighbor) or reef.rock_at(neighbor) == reef.rock_at(cell) { continue }
      move(pen, corner_of(cell, side))
      line(pen, corner_of(cell, side + 1))
    }
  }

  stroke(pen, "#06222e", 8.0)
}

fn seed_of(cell: Cell) -> Int { cell.q * 31 + cell.r * 7 }

fn spot_in(cell: Cell, which: Int) -> Point {
  seed = seed_of(cell)
  center_of(cell) + toward(6.3 * scatter(seed, which)) * (16.0 + 24.0 * scatter(seed, which + 50))
}

fn paint_stone(pen: Pen, cell: Cell, hue: Int) {
  seed = seed_of(cell)
  lightness = 30.0 + 4.0 * scatter(seed, 0)
  for side in [1, 2] {
    (from, to) = (corner_of(cell, side), corner_of(cell, side + 1))
    pen.begin_path()
    move(pen, from)
    for corner in [to, to + Point { y: rock_height }, from + Point { y: rock_height }] {
      line(pen, corner)
    }

    fill(pen, "hsl({hue} 24% {lightness - 15.0 + 3.0 * F64(side)}%)")
  }

  hexagons(pen, [cell])
  fill(pen, "hsl({hue} 27% {lightness}%)")
  stroke(pen, "hsl({hue} 28% 21%)", 2.0)
  pen.begin_path()
  move(pen, corner_of(cell, 4) + Point { x: 2.5, y: 2.0 })
  line(pen, corner_of(cell, 5) + Point { y: 3.0 })
  line(pen, corner_of(cell, 6) + Point { x: -2.5, y: 2.0 })
  stroke(pen, "hsl({hue} 40% 75% / 0.16)", 2.0)
  for pit in 1..=7 {
    radius = 1.2 + 3.4 * scatter(seed, pit + 20)
    oval(pen, spot_in(cell, pit), radius * 1.3, radius)
    fill(pen, if pit % 3 == 0 { "hsl({hue} 45% 70% / 0.16)" } else { "rgb(0 10 20 / 0.13)" })
  }
}

fn paint_sand(pen: Pen, cell: Cell) {
  for grain in 1..=4 {
    circle(pen, spot_in(cell, grain), 1.4)
    fill(pen, "rgb(200 240 225 / 0.14)")
  }

  chance = scatter(seed_of(cell), 9)
  if chance < 0.3 { paint_seagrass(pen, spot_in(cell, 5), seed_of(cell)) }
  if chance > 0.9 { paint_starfish(pen, spot_in(cell, 6), chance * 90.0) }
}

fn paint_seagrass(pen: Pen, root: Point, seed: Int) {
  pen.begin_path()
  for blade in -2..=2 {
    lean = F64(blade) * 6.0
    height = 18.0 + 16.0 * scatter(seed, blade + 12)
    move(pen, root + Point { x: lean * 0.3 })
    curve(
      pen,
      root + Point { x: lean * 0.3, y: -height * 0.7 },
      root + Point { x: lean + 4.0, y: -height },
    )
  }

  stroke(pen, "rgb(70 175 150 / 0.4)", 2.6)
}

fn paint_starfish(pen: Pen, center: Point, turn: F64) {
  pen.begin_path()
  for arm in 0..5 {
    move(pen, center)
    line(pen, center + toward(turn + F64(arm) * 1.257) * 9.0)
  }

  stroke(pen, "rgb(235 160 120 / 0.45)", 4.5)
}
