const steps = [(1, 0), (-1, 0), (0, 1), (0, -1), (1, -1), (-1, 1)]

test "a distance is the number of steps that a walk takes" {
  start = Cell { q: 2, r: -1 }
  var reached = Set.of([start]), edge: List<Cell> = [start]
  for walked in 1..=6 {
    var next = List<Cell>()
    for cell in edge {
      for (across, down) in steps {
        neighbor = Cell { q: cell.q + across, r: cell.r + down }
        if reached.has(neighbor) { continue }
        reached.add(neighbor)
        next.push(neighbor)
        expect start.distance_to(neighbor) == walked
      }
    }

    edge = next
  }
}

test "every other row of a seabed is a cell shorter" {
  cells = Seabed { columns: 2, rows: 3 }.cells()
  expect cells.map(cell => (cell.q, cell.r)) == [(0, 0), (1, 0), (0, 1), (-1, 2), (0, 2)]
}
