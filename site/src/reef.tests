import codec
import sha256
import ./colony { Colony }
import ./helpers { keys_lead_everywhere_on, every_filling }
import ./solver

test "trying every answer finds just one that fits a small reef" {
  for level in [Level.pool, Level.lagoon] {
    for number in 1..=4 {
      puzzle = ReefId { level, number }.build().puzzle
      fitting = every_filling(puzzle.givens)
        .filter(reaches => puzzle.touches.all(touch => touch.fits(puzzle.worms, reaches)))
      expect fitting == [puzzle.answer]
    }
  }
}

test "the setter gives just the hidden reaches, and no touch that could be spared" {
  for level in Level.all {
    for number in [1, 2, 3, 4, 5, 6, 500, last_number] {
      puzzle = ReefId { level, number }.build().puzzle
      grown = Colony { worms: puzzle.worms, reaches: puzzle.answer, rock_centers: [] }
      expect puzzle.givens.map(note => note.is_exact()) == grown.hidden_reaches()
      expect puzzle.givens.all(note => note.is_exact() or note.is_blank())
      expect puzzle.touches.count(touch => touch.is_counted()) <= level.most_counted
      expect puzzle.touches.any(touch => touch.is_counted()) == (level != :pool)
      for spare in puzzle.touches {
        others = puzzle.touches.filter(touch => touch.worm != spare.worm)
        expect others.size == puzzle.touches.size - 1
        expect not solver.solve(puzzle.worms, others, puzzle.givens).all(note => note.is_exact())
      }
    }
  }
}

// Saved notes and shared links name a reef by its number alone.
test "a reef's number goes on giving the same puzzle" {
  expect ReefId {}.build().puzzle.answer == [3, 1, 2, 2, 4]
  expect ReefId { level: :trench, number: 2 }.build().puzzle.answer
    == [3, 1, 1, 1, 1, 1, 2, 4, 2, 2, 4, 2, 1, 2, 3, 4]
}

// All that a player is told of a reef, and its answer. This doesn't depend on how they're stored.
fn transcript_of(reef: Reef) -> Text {
  puzzle = reef.puzzle
  var lines: List<Text> = ["rocks {reef.rock_centers.map(it => "{it.q},{it.r}").join(" ")}"]
  for index, worm in puzzle.worms {
    given = if puzzle.is_given(index) { " given" } else { "" }
    lines.push("worm {worm.cell.q},{worm.cell.r} on {worm.rock} is {puzzle.answer[index]}{given}")
  }

  for touch in puzzle.touches {
    lines.push(match touch.sighting {
      :seen(ducked) => "touch {touch.worm} seen {ducked.map(it => "{Int(it)}").join("")}"
      :counted(counts) => "touch {touch.worm} counted {counts.map(it => "{it}").join(" ")}"
    })
  }

  lines.join("\n")
}

test "a transcript has a reef's rocks, worms, givens and touches" {
  expect transcript_of(ReefId { level: :lagoon, number: 2 }.build()) == """
    rocks 4,3 0,1 -2,5
    worm 0,0 on 1 is 1
    worm 2,0 on 1 is 2
    worm 4,0 on 0 is 2
    worm 7,0 on 0 is 4
    worm 1,3 on 0 is 3
    worm 5,4 on 0 is 3 given
    worm -1,5 on 2 is 1
    worm -3,6 on 2 is 4
    touch 0 seen 11111001
    touch 5 seen 00010100
    touch 7 seen 00000001
    touch 1 counted 3 1 1
    touch 6 counted 1 0 2
    """
}

const batch_size = 99

// A line for each batch of reefs, as they were first published. If a change alters one, it has
// broken the links and the saved notes for those reefs, so mend the change and not this file.
const fingerprints: Str = embed "golden/reefs.txt"

fn batch_of(level: Level, batch: Int) -> List<Reef> {
  List.filled_by(
    batch_size,
    index => ReefId { level, number: batch * batch_size + index + 1 }.build(),
  )
}

fn fingerprint_of(reefs: [Reef]) -> Text {
  digest = sha256.sha256(reefs.map(reef => transcript_of(reef)).join("\n\n"))
  "{reefs[0].id.slug()} to {reefs[reefs.size - 1].id.number}: {codec.hex(digest[..6])}"
}

// slow/every_reef.sh runs this for all 101 batches of each level.
fn faults_in_batch(level: Level, batch: Int) -> List<Text> {
  reefs = batch_of(level, batch)
  var faults = List<Text>()
  published = fingerprints.lines()[Int(level) * 101 + batch]
  if fingerprint_of(reefs) != published { faults.push("changed from {published}") }
  for reef in reefs {
    if reef.puzzle.touches.is_empty() { faults.push("{reef.id.slug()} has no touches") }
    if not has_plain_signs(reef) { faults.push("{reef.id.slug()} has a sign astray") }
    if not keys_lead_everywhere_on(reef.puzzle.worms.map(worm => worm.cell)) {
      faults.push("{reef.id.slug()} has a worm that the arrow keys miss")
    }
  }

  faults
}

test "the first 99 reefs of each level are just as they were published" {
  set_time_limit(120s)
  expect faults_in_batch(each(Level.all), 0) == []
}

test "each rock's sign has an empty cell on that rock" {
  for level in Level.all {
    for number in 1..=8 {
      reef = ReefId { level, number }.build()
      for rock, cell in reef.sign_cells() {
        expect reef.rock_at(cell) == some(rock)
          and not reef.puzzle.worms.any(worm => worm.cell == cell)
      }
    }
  }
}

// Each sign has a cell to itself. That's on its rock, or beside one of its worms if they fill it.
fn has_plain_signs(reef: Reef) -> Bool {
  signs = reef.sign_cells()
  worms = reef.puzzle.worms
  for rock, sign in signs {
    residents = worms.filter(worm => worm.rock == rock)
    room = reef.id.level.seabed().cells().count(cell => reef.rock_at(cell) == some(rock))
    is_by_its_rock = if room > residents.size {
      reef.rock_at(sign) == some(rock)
    } else {
      residents.any(worm => worm.cell.distance_to(sign) == 1)
    }

    if not is_by_its_rock or worms.any(worm => worm.cell == sign) { return false }
  }

  Set.of(signs).size == reef.id.level.rocks
}

// On each of these, such a sign once went far off, and hid another rock's or was hidden by it.
test "a rock that's full of worms has its sign beside it" {
  reef = ReefId { level: :trench, number: each(2466, 4510, 7408, 8735, 9454) }.build()
  expect has_plain_signs(reef)
}
