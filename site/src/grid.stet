// The seabed is a grid of hexagons, so every cell has six neighbors, all equally near.

// The largest seabed is far smaller than this.
type Coordinate = Int where -100 <= it <= 100

// `q` counts along a row, and `r` counts rows. Each row starts half a cell right of the one above.
pub data Cell { q: Coordinate, r: Coordinate }

// The fewest steps from one cell to another.
pub fn Cell.distance_to(self, other: Cell) -> Int {
  claim result >= 0 and (result == 0) == (self == other)

  across = @q - other.q
  down = @r - other.r
  max(max(across.abs(), down.abs()), (across + down).abs())
}

// The six cells around this one, clockwise from the one on its right.
pub fn Cell.neighbors(self) -> List<Cell> {
  [(1, 0), (0, 1), (-1, 1), (-1, 0), (0, -1), (1, -1)].map(((across, down)) => Cell {
    q: @q + across,
    r: @r + down,
  })
}

pub proof fn distance_is_the_same_both_ways(a: Cell, b: Cell) {
  claim a.distance_to(b) == b.distance_to(a)
}

spec fn are_side_by_side(a: Cell, b: Cell) -> Bool {
  (a.r == b.r and (a.q == b.q + 1 or a.q == b.q - 1))
    or (a.r == b.r + 1 and (a.q == b.q or a.q == b.q - 1))
    or (a.r == b.r - 1 and (a.q == b.q or a.q == b.q + 1))
}

// No step gains more than one cell, and some step always gains one. So no walk is shorter than the
// distance, and one is just that long.
pub proof fn distance_is_the_fewest_steps(from: Cell, to: Cell) {
  claim every next: Cell {
    if are_side_by_side(from, next) { next.distance_to(to) >= from.distance_to(to) - 1 }
  }

  claim from == to or any next: Cell {
    are_side_by_side(from, next) and next.distance_to(to) == from.distance_to(to) - 1
  }

  if from != to {
    spec across = if to.q > from.q { 1 } else if to.q < from.q { -1 } else { 0 }
    spec down = if to.r > from.r { 1 } else if to.r < from.r { -1 } else { 0 }
    spec next = Cell { q: from.q + across, r: if across == down { from.r } else { from.r + down } }
    prove are_side_by_side(from, next) and next.distance_to(to) == from.distance_to(to) - 1
  }
}

// A patch of seabed. Every other row is a cell shorter, which makes its two sides alike.
pub data Seabed { columns: Int, rows: Int }

pub fn Seabed.cells(self) -> List<Cell> {
  var cells = List<Cell>()
  for row in 0..@rows {
    for column in 0..(@columns - row % 2) { cells.push(Cell { q: column - row / 2, r: row }) }
  }

  cells
}
