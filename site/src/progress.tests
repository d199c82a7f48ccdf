import random { Rng }
import test_tabs { wait }
import ./alarm { Reach }
import ./names { name_of }
import ./note { exactly }
import ./player { about, notes_in, open_game, saved_in, start_over, worm, write, write_all }
import ./words { words_for }

with test_tabs

test "notes outlast a reload" {
  tab = open_game()
  write(tab, "Dot", "At most 2")
  tab.reload()
  expect about(tab, "Dot").contains("distance at most 2")
  expect tab.is_disabled("Undo")
}

test "Undo takes back a note or a fresh start, and that's saved too" {
  tab = open_game()
  expect tab.is_disabled("Start over")
  write(tab, "Dot", "2")
  write(tab, "Bo", "4")
  start_over(tab)
  expect about(tab, "Dot").contains("not known") and about(tab, "Ada").contains("distance 3")
  tab.click("Undo")
  tab.click("Undo")
  expect about(tab, "Dot").contains("distance 2") and about(tab, "Bo").contains("not known")
  tab.click("Redo")
  tab.reload()
  expect about(tab, "Bo").contains("distance 4")
}

test "Redo outlasts a key that writes nothing, but not a new note" {
  tab = open_game()
  write_all(tab, [("Bo", "1"), ("Cleo", "2")])
  tab.click("Undo")
  tab.click(worm("Ada"))
  tab.press("2")
  expect notes_in(tab) == "Bo 1" and tab.is_enabled("Redo")
  write(tab, "Dot", "2")
  expect notes_in(tab) == "Bo 1, Dot 2" and tab.is_disabled("Redo")
}

test "two tabs on one reef share their notes, and neither can undo the other's" {
  first = open_game()
  second = open_game()
  write(first, "Dot", "2")
  wait(100ms)
  write(second, "Bo", "1")
  wait(100ms)
  for tab in [first, second] {
    expect about(tab, "Dot").contains("distance 2") and about(tab, "Bo").contains("distance 1")
  }

  expect first.is_disabled("Undo") and second.is_enabled("Undo")
}

test "a note that's written before another tab's is heard of keeps both" {
  tab = open_game()
  theirs = `{"last_reef":"pool-1","notes":{"pool-1":[{},{"least":1,"most":1},{},{},{}]}}`
  tab.store(:local, "tube-worms", theirs, is_heard: false)
  write(tab, "Dot", "2")
  expect about(tab, "Dot").contains("distance 2") and about(tab, "Bo").contains("distance 1")
  tab.reload()
  expect about(tab, "Dot").contains("distance 2") and about(tab, "Bo").contains("distance 1")
}

// This tab writes on Dot, and the other on Bo.
type Turn = write(Reach) | start_over | undo | redo | elsewhere(Reach, is_heard: Bool)

fn any_turn(edit rng: Rng) -> Turn {
  reach: Reach = rng.between(1, 4)
  turns: List<Turn> = [
    :write(reach), :write(reach), :start_over, :undo, :undo, :redo, :redo,
    :elsewhere(reach, true), :elsewhere(reach, false), :elsewhere(reach, false),
  ]
  turns[rng.below(turns.size)]
}

test "however two tabs take turns, no note is lost from the screen or the storage" {
  set_time_limit(120s)
  var rng = random.new(each(1..=8))
  reef = ReefId {}.build()
  tab = open_game()
  tab.set_frame_rate(1)
  var newest = copy reef.puzzle.givens, shown = copy reef.puzzle.givens
  var earlier = List<List<Note>>(), later = List<List<Note>>()
  for _ in 0..50 {
    turn = any_turn(edit rng)
    match turn {
      :elsewhere(reach, is_heard) => {
        if newest[1] == exactly(reach) { continue }
        newest[1] = exactly(reach)
        var theirs = saved_in(tab)
        theirs.keep(reef, Work { ..theirs.work_for(reef), notes: newest })
        tab.store(:local, "tube-worms", json.encode(theirs), is_heard: is_heard)
        if not is_heard { continue }
      }
      :write(reach) if shown[3] != exactly(reach) => tab.press_in(worm("Dot"), "{reach}")
      :start_over if shown != reef.puzzle.givens => start_over(tab)
      :undo if not earlier.is_empty() => tab.click("Undo")
      :redo if not later.is_empty() => tab.click("Redo")
      else => continue
    }

    // Neither Undo nor Redo reaches past the other tab's work.
    if newest != shown {
      earlier.clear()
      later.clear()
    }

    match turn {
      :write(_) | :start_over => {
        earlier.push(newest)
        later.clear()
        if turn is :write(reach) {
          newest[3] = exactly(reach)
        } else {
          newest = copy reef.puzzle.givens
        }
      }
      :undo => if earlier.pop() is some(last) { later.push(replace(edit newest, last)) }
      :redo => if later.pop() is some(next) { earlier.push(replace(edit newest, next)) }
      :elsewhere(_, _) => {}
    }

    shown = copy newest
    expect saved_in(tab).work_for(reef).notes == newest
    for index in [1, 3] {
      expect about(tab, name_of(index)).contains("distance {words_for(newest[index])},")
    }
  }
}

test "two tabs on different reefs each keep their own notes" {
  first = open_game("/?reef=pool-1")
  second = open_game("/?reef=lagoon-2")
  write(first, "Dot", "2")
  write(second, "Dot", "4")
  write(first, "Bo", "1")
  wait(100ms)
  expect first.is_enabled("Undo") and second.is_enabled("Undo")
  for tab in [first, second] { tab.reload() }
  expect about(first, "Dot").contains("distance 2") and about(first, "Bo").contains("distance 1")
  expect about(second, "Dot").contains("distance 4") and about(second, "Bo").contains("not known")
}

test "saved notes that are damaged, or that would change a given, do no harm" {
  tab = open_game()
  for text in [
    "nonsense",
    `{"notes":{"pool-1":[{"least":2,"most":2}]}}`,
    `{"notes":{"pool-1":[{"least":4,"most":1},{},{},{},{}]}}`,
    `{"notes":{"pool-1":[{"least":1,"most":1},{},{},{},{}]}}`,
  ] {
    tab.store(:local, "tube-worms", text)
    tab.reload()
    expect about(tab, "Ada").contains("distance 3, given")
    expect about(tab, "Bo").contains("not known")
  }
}

test "the game goes on when nothing can be saved" {
  tab = open_game()
  tab.set_storage_full(true)
  write(tab, "Dot", "2")
  write(tab, "Bo", "1")
  expect about(tab, "Dot").contains("distance 2") and about(tab, "Bo").contains("distance 1")
}

test "notes that couldn't be saved outlast a visit to another reef, and are saved later" {
  tab = open_game()
  tab.set_storage_full(true)
  write(tab, "Dot", "2")
  for target in ["Tide pool 1", "Tide pool 3"] { tab.click(target) }
  tab.back()
  tab.set_storage_full(false)
  write(tab, "Bo", "1")
  tab.reload()
  expect about(tab, "Dot").contains("distance 2") and about(tab, "Bo").contains("distance 1")
}
