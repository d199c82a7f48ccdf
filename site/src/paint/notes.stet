// The player's notes, and the ruler that's laid around the selected worm.
import browser
import ../grid { Cell }
import ../layout { Point, center_of, corner_of, plate_of }
import ../names { name_of }
import ../scene { WormLook }
import ../words { symbol_for }
import ./shapes { Pen, fill, gold, hexagons, ink, line, move, pencil, pill, stroke, write }

// Cells that are surely within the worm's reach are bright, and those that may be are faint.
pub fn paint_ruler(pen: Pen, cells: [Cell], selected: WormLook, worms: [WormLook]) {
  home = selected.cell
  hexagons(pen, cells.filter(cell => home.distance_to(cell) > 4))
  fill(pen, "rgb(2 20 30 / 0.3)")
  hexagons(pen, cells.filter(cell => home.distance_to(cell) <= selected.note.least))
  fill(pen, "rgb(255 240 205 / 0.17)")
  for distance in 0..=4 {
    trace_ring(pen, cells, home, distance)
    if distance == 0 or distance == selected.note.least {
      stroke(pen, gold, 3.5)
    } else {
      stroke(
        pen,
        "rgb(255 235 180 / {if distance <= selected.note.most { 0.5 } else { 0.16 }})",
        2.0,
      )
    }
  }

  for cell in cells {
    distance = home.distance_to(cell)
    if distance <= 4 and not worms.any(worm => worm.cell == cell) {
      write(pen, "{distance}", center_of(cell), 24.0, "rgb(255 240 200 / 0.42)")
    }
  }
}

fn trace_ring(pen: Pen, cells: [Cell], home: Cell, distance: Int) {
  pen.begin_path()
  for cell in cells.filter(cell => home.distance_to(cell) == distance) {
    for side, neighbor in cell.neighbors() {
      if home.distance_to(neighbor) <= distance { continue }
      move(pen, corner_of(cell, side))
      line(pen, corner_of(cell, side + 1))
    }
  }
}

// A given is white on a dark plate, and the player's own notes are in blue pencil.
pub fn paint_note(pen: Pen, worm: WormLook) {
  at = center_of(worm.cell) + Point { y: 11.0 }
  symbol = symbol_for(worm.note)
  if worm.is_given {
    pill(pen, at + Point { y: -0.5 }, 31.0, 31.0)
    fill(pen, ink)
    write(pen, symbol, at + Point { y: 1.0 }, 26.0, "white")
  } else if worm.note.is_blank() {
    write(pen, symbol, at, 28.0, "#9a8b70")
  } else {
    write(
      pen,
      symbol,
      at,
      if worm.note.is_exact() { 35.0 } else { 31.0 - 3.5 * F64(symbol.char_count()) },
      pencil,
    )
  }
}

// `distance` is how far the worm is from the selected one, if that's worth showing.
pub fn paint_name(pen: Pen, index: Int, worm: WormLook, distance: Int?, size: F64) {
  text = if distance is some(cells) and cells > 0 {
    "{name_of(index)} ↔{cells}"
  } else {
    name_of(index)
  }

  plate = plate_of(worm.cell, text.char_count(), size)
  pill(pen, plate.center, plate.width, plate.height)
  fill(pen, if distance == some(0) { gold } else { "rgb(3 24 33 / 0.82)" })
  write(pen, text, plate.center + Point { y: 0.5 }, size, match distance {
    some(0) => ink
    some(_) => gold
    none => "#e9f8f5"
  })
}
