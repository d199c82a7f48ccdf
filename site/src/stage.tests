// Reads back all that's written on the canvas, cell by cell.
import test_tabs { wait }
import ./grid { Cell }
import ./level { Level }
import ./names { name_of, rock_of }
import ./paint/shapes { Lettering, Pen }
import ./player { open_game, turn_to, worm, write }
import ./reef { ReefId }
import ./touch { ducked_after }

data Unpainted {}

Unpainted is Lettering {
  fn write(self, _pen: Pen, _text: Str, _at: Point) {}
}

with test_tabs, Lettering = Unpainted {}

// What the latest frame wrote in each of the level's cells that has any writing.
fn read_cells(level: Level) -> Map<Cell, Text> {
  calls = Lettering.write.calls

  // Every frame ends by writing in the same place.
  end = calls[calls.size - 1].args.at
  before = calls[..calls.size - 1].find_last_where(call => call.args.at == end) else -1
  cells = level.seabed().cells()
  var written = Map<Cell, Text>()
  for call in calls[before + 1..] {
    cell = cells.min_by(it => (center_of(it) - call.args.at).length()) else panic("no cells")
    edit text = written.get_or_insert(cell, "")
    text.add(if text.is_empty() { call.args.text } else { " {call.args.text}" })
  }

  written
}

// The same as a drawing, with a dot for a cell that has none.
fn read_reef(level: Level) -> Text {
  written = read_cells(level)
  List
    .filled_by(level.rows, row => {
      cells = level.seabed().cells().filter(cell => cell.r == row)
      " ".repeat(row % 2)
        + cells
          .map(cell => if written.get(cell) is some(text) { "[{text}]" } else { "." })
          .join(" ")
    })
    .join("\n")
}

test "each tube has its own note and name, and a watched touch has no signs" {
  set_time_limit(120s)
  tab = open_game()
  for (name, entry) in [("Bo", "At most 2"), ("Cleo", "At least 3"), ("Dot", "At least 2")] {
    write(tab, name, entry)
  }

  tab.click("At most 3")
  tab.press("escape")
  expect read_reef(:pool) == """
    [3 Ada] . . . . [≤2 Bo]
     . . . . .
    . . . . [≥3 Cleo] .
     . [2–3 Dot] . . .
    [? Eli] . . . . .
    """
}

test "the ruler and the names give distances from the selected worm, up to four cells" {
  tab = open_game()
  write(tab, "Eli", "2")
  expect read_reef(:pool) == """
    [3 Ada ↔4] [4] [4] . . [? Bo]
     [3] [3] [4] . .
    [2] [2] [3] [4] [? Cleo] .
     [1] [? Dot ↔2] [3] [4] .
    [2 Eli] [1] [2] [3] [4] .
    """
}

test "a sign gives how many ducked on its rock, out of how many live there" {
  tab = open_game("/?reef=lagoon-2")
  turn_to(tab, "Gus")
  expect read_reef(:lagoon) == """
    [? Ada] . [? Bo] . [? Cleo] . . [? Dot]
     [Amber 0/2] . . . . . .
    . . . . . . . .
     . . [? Eli] . . [Coral 1/4] .
    . . . . . . . [3 Fern]
     . [? Gus] [Violet 2/2] . . . .
    [? Hal] . . . . . . .
    """
}

fn read_signs(level: Level) -> List<Text> {
  read_cells(level).values().filter(text => text.contains("/"))
}

test "a clash on a rock hangs its numbers from that rock's sign" {
  tab = open_game("/?reef=lagoon-2")
  turn_to(tab, "Bo")
  for name in ["Gus", "Hal"] { write(tab, name, "Ducked") }
  tab.press("escape")
  expect read_signs(:lagoon) == ["Coral 3/4", "Amber 1/2", "Violet 1/2 2 > 1"]
  for name in ["Gus", "Hal"] { write(tab, name, "Stayed out") }
  tab.press("escape")
  expect read_signs(:lagoon) == ["Coral 3/4", "Amber 1/2", "Violet 1/2 0 < 1"]
}

test "signs count up as a replay's worms duck" {
  set_time_limit(120s)
  tab = open_game("/?reef=lagoon-2")

  // These solve the last touch: 1, 2, 2, 4 and 3 for Ada to Eli, and at least 2 for Hal.
  exact = [1, 2, 2, 4, 3].map(it => "\{\"least\":{it},\"most\":{it}}").join(",")
  tab.store(:local, "tube-worms", `{"notes":{"lagoon-2":[` + exact + `,{},{},{"least":2}]}}`)
  turn_to(tab, "Gus")
  expect read_signs(:lagoon) == ["Coral 0/4", "Amber 0/2", "Violet 0/2"]
  wait(1300ms)
  expect read_signs(:lagoon) == ["Coral 0/4", "Amber 0/2", "Violet 1/2"]
  wait(600ms)
  expect read_signs(:lagoon) == ["Coral 1/4", "Amber 0/2", "Violet 2/2"]
}

// On this reef, one sign was once painted over another.
test "on a large reef, each counted touch has a true sign for every rock" {
  set_time_limit(120s)
  puzzle = ReefId { level: :trench, number: 9454 }.build().puzzle
  tab = open_game("/?reef=trench-9454")
  expect puzzle.touches.count(touch => touch.is_counted()) >= 3
  for touch in puzzle.touches {
    if not touch.is_counted() { continue }
    var ducked = [0; 5], living = [0; 5]
    for number, has_ducked in ducked_after(puzzle.worms, puzzle.answer, touch.worm) {
      living[puzzle.worms[number].rock] += 1
      ducked[puzzle.worms[number].rock] += Int(has_ducked)
    }

    turn_to(tab, name_of(touch.worm))
    expect read_signs(:trench)
      == List.filled_by(5, rock => "{rock_of(rock).title} {ducked[rock]}/{living[rock]}")
  }
}

// How many steps it takes to walk to each cell that's within four of this one.
fn walk_from(home: Cell) -> Map<Cell, Int> {
  var steps = Map.of([home], cell => (cell, 0))
  for walked in 1..=4 {
    for cell in steps.keys() {
      for neighbor in cell.neighbors() { _ = steps.get_or_insert(neighbor, walked) }
    }
  }

  steps
}

test "on a large reef, every distance that's written is the length of a walk" {
  set_time_limit(120s)
  puzzle = ReefId { level: :shelf }.build().puzzle
  tab = open_game("/?reef=shelf-1")
  expect not puzzle.touches[0].is_counted()
  third = each(0..3)
  for selected, home in puzzle.worms {
    if selected % 3 != third { continue }
    steps = walk_from(home.cell)
    var expected = Map<Cell, Text>()
    for cell in Level.shelf.seabed().cells() {
      if steps.get(cell) is some(walked) { expected[cell] = "{walked}" }
    }

    for index, other in puzzle.worms {
      note: Text = if puzzle.is_given(index) { "{puzzle.answer[index]}" } else { "?" }
      away: Text = if steps.get(other.cell) is some(walked) and walked > 0 {
        " ↔{walked}"
      } else {
        ""
      }

      expected[other.cell] = "{note} {name_of(index)}{away}"
    }

    tab.click(worm(name_of(selected)))
    expect read_cells(:shelf) == expected
  }
}
