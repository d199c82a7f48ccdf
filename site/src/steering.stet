// Which worm an arrow key picks.
import ./grid { Cell }

part lemmas/steering

pub type Direction = left | right | up | down

// These are in the picture's proportions, and put no two cells at exactly 45 degrees.
const half_cell = 250
const row_height = 433

// Where one cell is from another, for someone who faces in a direction.
data Bearing { ahead: Int, aside: Int }

fn bearing_of(from: Cell, to: Cell, direction: Direction) -> Bearing {
  across = (2 * (to.q - from.q) + to.r - from.r) * half_cell
  down = (to.r - from.r) * row_height
  match direction {
    :left => Bearing { ahead: -across, aside: down.abs() }
    :right => Bearing { ahead: across, aside: down.abs() }
    :up => Bearing { ahead: -down, aside: across.abs() }
    :down => Bearing { ahead: down, aside: across.abs() }
  }
}

// The four directions share out the seabed, with 45 degrees on either side of each.
fn Bearing.is_in_quarter(self) -> Bool { @ahead > @aside }

// The distance across, plus the distance up or down.
fn gap_between(from: Cell, to: Cell) -> Int {
  bearing = bearing_of(from, to, :right)
  bearing.ahead.abs() + bearing.aside
}

// Two worms are linked, however far apart, if no third is nearer to both than they are to each
// other.
fn are_linked(cells: [Cell], first: Cell, second: Cell) -> Bool {
  gap = gap_between(first, second)
  not cells.any(third => gap_between(first, third) < gap and gap_between(third, second) < gap)
}

fn is_linked_toward(cells: [Cell], from: Cell, to: Cell, direction: Direction) -> Bool {
  bearing_of(from, to, direction).is_in_quarter() and are_linked(cells, from, to)
}

// The links join up all the worms, so a key follows one whenever its quarter has any. Failing that,
// it takes the nearest worm that lies its way, where going aside counts double.
fn rank_of(cells: [Cell], from: Cell, to: Cell, direction: Direction) -> (Int, Int) {
  Bearing { ahead, aside } = bearing_of(from, to, direction)
  tier = if is_linked_toward(cells, from, to, direction) { 0 } else if ahead > 0 { 1 } else { 2 }
  (tier, ahead + 2 * aside)
}

pub fn next_toward(cells: [Cell], from: Int, direction: Direction) -> Int? {
  require 0 <= from < cells.size
  claim never panics
  claim terminates

  // It picks a worm that lies its way, whenever there is one.
  claim match result {
    some(next) => 0 <= next < cells.size and lies_toward(cells[from], cells[next], direction)
    none => every cell in cells { not lies_toward(cells[from], cell, direction) }
  }

  // It passes over no worm in its quarter that's both less far ahead and no further aside.
  claim if result is some(next) {
    picked = bearing_of(cells[from], cells[next], direction)
    every cell in cells {
      other = bearing_of(cells[from], cell, direction)
      not (other.is_in_quarter() and other.ahead < picked.ahead and other.aside <= picked.aside)
    }
  }

  // It picks a linked worm in its quarter, whenever there is one.
  claim every to in 0..cells.size {
    if is_linked_toward(cells, cells[from], cells[to], direction) {
      result is some(next) and is_linked_toward(cells, cells[from], cells[next], direction)
    }
  }

  home = cells[from]
  best = try cells.min_by(cell => rank_of(cells, home, cell, direction))
  if bearing_of(home, best, direction).ahead > 0 { cells.find(best) } else { none }
}

spec fn lies_toward(from: Cell, to: Cell, direction: Direction) -> Bool {
  match direction {
    :left => 2 * to.q + to.r < 2 * from.q + from.r
    :right => 2 * to.q + to.r > 2 * from.q + from.r
    :up => to.r < from.r
    :down => to.r > from.r
  }
}

spec fn are_all_different(cells: [Cell]) -> Bool {
  every first in 0..cells.size {
    every second in 0..cells.size { first == second or cells[first] != cells[second] }
  }
}

// No key leads from a worm that's in the group to one that isn't.
spec fn has_no_way_out(cells: [Cell], group: [Bool]) -> Bool {
  group.size == cells.size and every from in 0..cells.size {
    every direction: Direction {
      if group[from] { group[next_toward(cells, from, direction) else from] }
    }
  }
}

// The worms that the keys lead to from any one are such a group, so they're all of the worms.
pub proof fn keys_lead_everywhere(cells: [Cell], group: [Bool], from: Int, to: Int) {
  require are_all_different(cells), has_no_way_out(cells, group)
  require 0 <= from < cells.size, 0 <= to < cells.size, group[from]
  claim group[to]

  keys_lead_within(cells, group, from, to, gap_between(cells[from], cells[to]))
}
