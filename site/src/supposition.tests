import test_tabs { BrowserTab, css, wait }
import ./hint { hint_from_notes }
import ./layout { Point }
import ./level { Level }
import ./pixels { colors_near }
import ./player { about, hint_in, open_game }
import ./reef { ReefId }

test "the worms that a hint names would do as it says in the real colony" (level: Level, seed: u8) {
  set_time_limit(120s)
  puzzle = ReefId { level, number: Int(seed) + 1 }.build().puzzle
  worms = puzzle.worms
  var notes = copy puzzle.givens
  while hint_from_notes(puzzle, notes, Int(seed) % puzzle.touches.size)
      is some(:deduction(index, step)) {
    touch = puzzle.touches[index]
    Supposition { named, chain } = supposition_of(worms, notes, touch, step)
    match step.conflict {
      :too_many(rock, at_least, _) => {
        supposed = supposing(puzzle.answer, step.worm, step.note.most + 1)
        ducked = ducked_after(worms, supposed, touch.worm)
        expect named.size == at_least and named.all(it => worms[it].rock == rock and ducked[it])

        // The chain goes from worms that are shown to have ducked to those named, and no further.
        known = touch.known_ducked(worms)
        for worm in named + chain.map(link => link.source) {
          expect chain.count(link => link.listener == worm) == Int(not known[worm])
        }

        for link in chain {
          reach = if link.listener == step.worm {
            supposed[step.worm]
          } else {
            notes[link.listener].least
          }

          expect worms[link.source].cell.distance_to(worms[link.listener].cell) <= reach
          expect named.has(link.listener) or chain.any(next => next.source == link.listener)
        }

        expect chain.any(link => link.listener == step.worm)
      }
      :too_few(rock, at_most, _) => {
        supposed = supposing(puzzle.answer, step.worm, step.note.least - 1)
        ducked = ducked_after(worms, supposed, touch.worm)
        expect named.size == worms.count(worm => worm.rock == rock) - at_most
        expect named.all(it => worms[it].rock == rock and not ducked[it]) and chain.is_empty()
      }
      else => expect named.is_empty() and chain.is_empty()
    }

    notes[step.worm] = step.note
  }
}

// Dot is four cells to the right of Bo, and this looks across the way between them.
fn has_pink_from_bo_to_dot(tab: BrowserTab) -> Bool {
  wait(400ms)
  points = List.filled_by(60, it => Point { x: 1.0 + F64(it % 3) * 0.06, y: F64(it / 3) * -0.04 })
  colors_near(tab, "Bo", points).any(color => color.r > 240 and color.g < 170 and color.b > 220)
}

test "a hint about too many names them, and draws the chain to them" with test_tabs {
  tab = open_game("/?reef=trench-7")
  tab.click("Hint")
  tab.press("escape")
  expect hint_in(tab)
    == "If Dot were 4, at least 3 would duck on Coral rock (Bo, Dot and Fern), but only 2 did. So Dot is at most 3."
  expect tab.count(css("#seabed button[aria-label*='supposes']")) == 2
  expect about(tab, "Dot").ends_with("the hint supposes Bo would startle it")
  expect about(tab, "Fern").ends_with("the hint supposes Dot would startle it")
  expect has_pink_from_bo_to_dot(tab)
  tab.click("Write it in")
  tab.press("escape")
  expect not about(tab, "Dot").contains("supposes") and not has_pink_from_bo_to_dot(tab)
}
