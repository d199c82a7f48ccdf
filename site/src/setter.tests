import ./grid { Cell }
import ./helpers { SmallColony, in_a_row }

const two_rocks: List<Cell> = [Cell { q: 0, r: 0 }, Cell { q: 5, r: 0 }]

test "a worm that nobody is near enough to test has its reach given" {
  colony = Colony {
    worms: in_a_row([(0, 0), (2, 0), (9, 1)]),
    reaches: [1, 1, 3],
    rock_centers: two_rocks,
  }

  puzzle = set_puzzle(colony, 0)
  expect puzzle.givens == [Note {}, Note {}, exactly(3)]
  expect puzzle.touches.map(touch => touch.worm) == [0, 1]
}

test "any colony at all gets a puzzle whose answer is its own reaches" (
  small: SmallColony,
  may_count: Bool,
) {
  colony = Colony { worms: small.worms(), reaches: small.reaches(), rock_centers: two_rocks }
  expect set_puzzle(colony, if may_count { 4 } else { 0 }).answer == colony.reaches
}
