part of steering

// Either a third worm splits the way into two shorter ones, or a key shortens it.
proof fn keys_lead_within(cells: [Cell], group: [Bool], from: Int, to: Int, limit: Int) {
  require are_all_different(cells), has_no_way_out(cells, group)
  require 0 <= from < cells.size, 0 <= to < cells.size, group[from]
  require gap_between(cells[from], cells[to]) <= limit
  claim group[to]

  spec gap = gap_between(cells[from], cells[to])
  if from != to and limit > 0 {
    if cells.find_where(
      it => gap_between(cells[from], it) < gap and gap_between(it, cells[to]) < gap
    ) is some(third) {
      keys_lead_within(cells, group, from, third, limit - 1)
      keys_lead_within(cells, group, third, to, limit - 1)
    } else {
      spec direction = quarter_of(cells[from], cells[to])
      is_in_its_quarter(cells[from], cells[to])
      spec next = next_toward(cells, from, direction) else to

      // The two are linked, so the key picks `to`, or another linked worm that's nearer to it.
      quarter_is_narrow(cells[from], cells[next], cells[to], direction)
      keys_lead_within(cells, group, next, to, limit - 1)
    }
  }
}

spec fn quarter_of(from: Cell, to: Cell) -> Direction {
  if bearing_of(from, to, :left).is_in_quarter() { return :left }
  if bearing_of(from, to, :right).is_in_quarter() { return :right }
  if bearing_of(from, to, :up).is_in_quarter() { :up } else { :down }
}

proof fn is_in_its_quarter(from: Cell, to: Cell) {
  require from != to
  claim bearing_of(from, to, quarter_of(from, to)).is_in_quarter()
}

// Two cells in one quarter are nearer to each other than the further one is to its corner.
proof fn quarter_is_narrow(from: Cell, first: Cell, second: Cell, direction: Direction) {
  require bearing_of(from, first, direction).is_in_quarter()
  require bearing_of(from, second, direction).is_in_quarter()
  claim gap_between(first, second) < max(gap_between(from, first), gap_between(from, second))
}
