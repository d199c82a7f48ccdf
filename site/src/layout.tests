test "a cell's side is halfway to the neighbor that it faces" {
  cell = Cell { q: 2, r: 3 }
  for side, neighbor in cell.neighbors() {
    middle = (corner_of(cell, side) + corner_of(cell, side + 1)) / 2.0
    expect (middle - (center_of(cell) + center_of(neighbor)) / 2.0).length() < 0.01
    expect cell.distance_to(neighbor) == 1
  }
}

test "every cell is inside the picture" {
  seabed = Seabed { columns: 11, rows: 9 }
  size = size_of(seabed)
  for cell in seabed.cells() {
    for corner in 0..6 {
      point = corner_of(cell, corner)
      expect 0.0 < point.x < size.x and 0.0 < point.y < size.y
    }
  }
}
