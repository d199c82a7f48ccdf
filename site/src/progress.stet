// What the browser keeps between visits. Reefs are named here as they are in an address.
import json { Json }
import ./note { Note }
import ./reef { Reef }

pub data Progress {
  last_reef: Text = "",
  notes: Map<Text, List<Note>> = Map(),
  solved: List<Text> = [],
}

pub Progress is Json

pub fn Progress.notes_for(self, reef: Reef) -> List<Note> {
  reef.puzzle.restored(@notes.get(reef.id.slug()) else [])
}

// A reef that has once been solved stays on the list, even if it's started over.
pub fn Progress.keep(edit self, reef: Reef, notes: [Note]) {
  slug = reef.id.slug()
  @notes[slug] = notes
  if reef.puzzle.is_solved_by(notes) and not @solved.has(slug) { @solved.push(slug) }
}
