// What the browser keeps between visits. Reefs are named here as they are in an address.
import json { Json }
import ./level { Level }
import ./note { Note }
import ./reef { Reef, ReefId, last_number }

const reefs_in_a_row = 8

pub data Progress {
  last_reef: Text = "",
  notes: Map<Text, List<Note>> = Map(),
  solved: List<Text> = [],
}

pub Progress is Json

pub fn Progress.notes_for(self, reef: Reef) -> List<Note> {
  reef.puzzle.restored(@notes.get(reef.id.slug()) else [])
}

// A reef that has once been solved stays on the list, even if it's started over.
pub fn Progress.keep(edit self, reef: Reef, notes: [Note]) {
  claim @notes.get(reef.id.slug()) == some(notes)
  claim every other: Text {
    other == reef.id.slug() or @notes.get(other) == (old @notes).get(other)
  }

  claim every other: Text {
    @solved.has(other)
      == ((old @solved).has(other) or (other == reef.id.slug() and reef.puzzle.is_solved_by(notes)))
  }

  slug = reef.id.slug()
  @notes[slug] = notes
  if reef.puzzle.is_solved_by(notes) and not @solved.has(slug) { @solved.push(slug) }
}

pub fn Progress.has_solved(self, id: ReefId) -> Bool { @solved.has(id.slug()) }

// A level's reefs for the picker. Another row is added once half of the last is solved.
pub fn Progress.on_offer(self, level: Level) -> List<ReefId> {
  // There's a way back to every reef that has been played, and none is listed twice.
  claim every id: ReefId {
    if id.level == level and (@notes.has(id.slug()) or @solved.has(id.slug())) { result.has(id) }
  }

  claim every id in result { id.level == level }
  claim every index in 1..result.size { result[index - 1].number < result[index].number }

  solved = @solved.count(slug => ReefId.from_slug(slug)?.level == some(level))
  rows = (solved + reefs_in_a_row / 2) / reefs_in_a_row + 1
  played = Set.of(@notes.keys() + @solved)
  reefs = List.filled_by(last_number, index => ReefId { level, number: index + 1 })
  prove every id: ReefId {
    if id.level == level { reefs[id.number - 1] == id }
  }

  reefs.filter(id => id.number <= rows * reefs_in_a_row or played.has(id.slug()))
}

// The level's first unsolved reef after this number, going round to the start if need be.
pub fn Progress.next_unsolved(self, level: Level, after: Int) -> ReefId? {
  for step in 0..last_number {
    id = ReefId { level, number: (after + step) % last_number + 1 }
    if not @has_solved(id) { return id }
  }

  none
}
