import ./helpers { in_a_row }
import ./note { exactly }

test "arrows point at the listener, and follow the least that its note allows" {
  worms = in_a_row([(0, 0), (1, 0), (4, 0)])
  pairs = arrows_under(worms, [Note {}, exactly(2), Note { least: 3 }])
    .map(arrow => (arrow.source, arrow.listener))
  expect pairs == [(0, 1), (1, 0), (1, 2)]
}
