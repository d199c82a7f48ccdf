// What the browser keeps between visits. Reefs are named here as they are in an address.
import json { Json }
import ./level { Level }
import ./mark { Marks, has_any, restored_marks }
import ./note { Note }
import ./reef { Reef, ReefId, last_number }
import ./work { Work }

const reefs_in_a_row = 8

pub data Progress {
  last_reef: Text = "",
  notes: Map<Text, List<Note>> = Map(),
  solved: List<Text> = [],

  // Only for the reefs that have any.
  marks: Map<Text, Marks> = Map(),
}

pub Progress is Json

pub fn Progress.work_for(self, reef: Reef) -> Work {
  slug = reef.id.slug()
  Work {
    notes: reef.puzzle.restored(@notes.get(slug) else []),
    marks: restored_marks(reef.puzzle, @marks.get(slug) else []),
  }
}

// A reef that has once been solved stays on the list, even if it's started over.
pub fn Progress.keep(edit self, reef: Reef, work: Work) {
  spec is_marked = any row in work.marks {
    any mark in row { mark is not none }
  }

  // A reef with only marks has its notes saved too, so it counts as played.
  claim @notes.get(reef.id.slug()) == some(work.notes)
  claim @marks.get(reef.id.slug()) == if is_marked { some(work.marks) } else { none }
  claim every other: Text {
    other == reef.id.slug()
      or (@notes.get(other) == (old @notes).get(other)
        and @marks.get(other) == (old @marks).get(other))
  }

  claim every other: Text {
    @solved.has(other)
      == ((old @solved).has(other)
        or (other == reef.id.slug() and reef.puzzle.is_solved_by(work.notes)))
  }

  slug = reef.id.slug()
  @notes[slug] = work.notes
  if work.marks.any(row => has_any(row)) {
    @marks[slug] = work.marks
  } else {
    _ = @marks.swap_remove(slug)
  }

  if reef.puzzle.is_solved_by(work.notes) and not @solved.has(slug) { @solved.push(slug) }
}

pub fn Progress.has_solved(self, id: ReefId) -> Bool { @solved.has(id.slug()) }

// A level's reefs for the picker. Another row is added once half of the last is solved.
pub fn Progress.on_offer(self, level: Level) -> List<ReefId> {
  // There's a way back to every reef that has been played, and none is listed twice.
  claim every id: ReefId {
    if id.level == level and (@notes.has(id.slug()) or @solved.has(id.slug())) { result.has(id) }
  }

  claim every id in result { id.level == level }
  claim every index in 1..result.size { result[index - 1].number < result[index].number }

  solved = @solved.count(slug => ReefId.from_slug(slug)?.level == some(level))
  rows = (solved + reefs_in_a_row / 2) / reefs_in_a_row + 1
  played = Set.of(@notes.keys() + @solved)
  reefs = List.filled_by(last_number, index => ReefId { level, number: index + 1 })
  prove every id: ReefId {
    if id.level == level { reefs[id.number - 1] == id }
  }

  reefs.filter(id => id.number <= rows * reefs_in_a_row or played.has(id.slug()))
}

// The level's first unsolved reef after this number, going round to the start if need be.
pub fn Progress.next_unsolved(self, level: Level, after: Int) -> ReefId? {
  for step in 0..last_number {
    id = ReefId { level, number: (after + step) % last_number + 1 }
    if not @has_solved(id) { return id }
  }

  none
}
