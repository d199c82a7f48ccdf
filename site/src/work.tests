import json
import ./note { exactly }
import ./progress { Progress }
import ./reef { ReefId }

const lagoon = ReefId { level: :lagoon, number: 2 }

// The worms that have a mark on each touch.
fn marked_in(work: Work) -> List<List<Int>> {
  work.marks.map(row => indexes_of(row).filter(worm => row[worm] is not none))
}

// The first three touches were watched. On Bo's, Ada is seen to be out. On Gus's, Amber rock has a
// count of none, and Violet rock is emptied.
const pale: List<List<Int>> = [[], [], [], [2, 3, 4, 5, 6, 7], [2, 3, 4, 5]]

test "only a pale worm takes a mark, whether it's given or not" {
  puzzle = lagoon.build().puzzle
  var work = Work.fresh(puzzle)
  for touch in 0..5 {
    for worm in 0..8 { work = work.with_mark(puzzle, touch, worm, :ducked) }
  }

  expect marked_in(work) == pale and work.notes == puzzle.givens
}

test "a solved reef takes no mark" {
  puzzle = lagoon.build().puzzle
  solved = Work { ..Work.fresh(puzzle), notes: puzzle.answer.map(reach => exactly(reach)) }
  expect solved.with_mark(puzzle, 3, 7, :ducked) == solved
}

test "a change has a touch of its own only if it's to one mark and nothing else" {
  puzzle = lagoon.build().puzzle
  before = Work.fresh(puzzle).with_mark(puzzle, 3, 7, :ducked)
  added = before.with_mark(puzzle, 4, 2, :stayed)
  cases: List<(Work, Int?)> = [
    (added, some(4)),
    (before.with_mark(puzzle, 3, 7, :stayed), some(3)),
    (Work.fresh(puzzle), some(3)),
    (before, none),
    (added.with_mark(puzzle, 4, 3, :stayed), none),
    (added.with_mark(puzzle, 3, 2, :stayed), none),
    (added.with_note(puzzle, 0, exactly(1)), none),
  ]
  for (after, touch) in cases {
    expect before.touch_of_lone_mark_change(after) == touch
    expect after.touch_of_lone_mark_change(before) == touch
  }
}

test "saved marks are dropped where there's no pale worm for them" {
  puzzle = lagoon.build().puzzle
  too_many = List.filled(9, List.filled(20, some(Mark.stayed)))
  expect marked_in(Work { notes: [], marks: restored_marks(puzzle, too_many) }) == pale
  expect restored_marks(puzzle, [[], [], [], [:ducked]]) == Work.fresh(puzzle).marks
}

test "marks are saved with their own reef, and take no room once they're gone" {
  (reef, other) = (lagoon.build(), ReefId { level: :lagoon, number: 3 }.build())
  work = Work.fresh(reef.puzzle)
    .with_mark(reef.puzzle, 3, 7, :ducked)
    .with_mark(reef.puzzle, 4, 5, :stayed)
  var progress = Progress {}
  progress.keep(reef, work)
  loaded = json.decode<Progress>(json.encode(progress))
  expect loaded.work_for(reef) == work and loaded.work_for(other) == Work.fresh(other.puzzle)
  progress.keep(reef, Work.fresh(reef.puzzle))
  expect progress.marks.is_empty()
}
