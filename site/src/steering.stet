// Which worm an arrow key picks.
import ./grid { Cell }
import ./layout { center_of }

pub table Direction | x: F64 | y: F64 {
  left              | -1.0   | 0.0
  right             | 1.0    | 0.0
  up                | 0.0    | -1.0
  down              | 0.0    | 1.0
}

// The nearest of the cells that lies roughly in a direction from one of them.
pub fn next_toward(cells: [Cell], from: Int, direction: Direction) -> Int? {
  var nearest: Int? = none, least_cost = F64.max_value()
  for index, cell in cells {
    offset = center_of(cell) - center_of(cells[from])
    ahead = offset.x * direction.x + offset.y * direction.y
    cost = ahead + 2.0 * (offset.x * direction.y - offset.y * direction.x).abs()
    if ahead > 1.0 and cost < least_cost {
      nearest = index
      least_cost = cost
    }
  }

  nearest
}

spec fn are_all_different(cells: [Cell]) -> Bool {
  every first in 0..cells.size {
    every second in 0..cells.size { first == second or cells[first] != cells[second] }
  }
}

// No arrow leads from a worm that's in the group to one that isn't.
spec fn has_no_way_out(cells: [Cell], group: [Bool]) -> Bool {
  group.size == cells.size and every from in 0..cells.size {
    every direction: Direction {
      if group[from] and next_toward(cells, from, direction) is some(next) { group[next] }
    }
  }
}

// The worms that the arrows lead to from any one are such a group, so they're all of the worms.
pub proof fn arrows_lead_everywhere(cells: [Cell], group: [Bool], from: Int, to: Int) {
  require are_all_different(cells), has_no_way_out(cells, group)
  require 0 <= from < cells.size, 0 <= to < cells.size, group[from]
  claim group[to]
}
