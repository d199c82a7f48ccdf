// What's been worked out about one worm. The player and the solver keep the same kind of notes.
import json { Json }
import ./alarm { Reach }

// The worm's reach is from `least` to `most`. The default rules nothing out.
pub data Note { least: Reach = 1, most: Reach = 4 } where least <= most
pub Note is Json

pub fn exactly(reach: Reach) -> Note { Note { least: reach, most: reach } }

pub fn Note.is_exact(self) -> Bool { @least == @most }
pub fn Note.is_blank(self) -> Bool { @least == 1 and @most == 4 }
pub fn Note.allows(self, reach: Reach) -> Bool { @least <= reach <= @most }

pub fn Note.is_within(self, other: Note) -> Bool { other.least <= @least and @most <= other.most }
pub fn Note.is_narrower_than(self, other: Note) -> Bool { @is_within(other) and self != other }

// The calmest and the jumpiest colonies that the notes allow.
pub fn calmest(notes: [Note]) -> List<Reach> { notes.map(note => note.least) }
pub fn jumpiest(notes: [Note]) -> List<Reach> { notes.map(note => note.most) }

pub spec fn all_allow(notes: [Note], reaches: [Reach]) -> Bool {
  notes.size == reaches.size and every worm in 0..notes.size { notes[worm].allows(reaches[worm]) }
}

pub spec fn all_within(narrow: [Note], wide: [Note]) -> Bool {
  narrow.size == wide.size and every worm in 0..wide.size { narrow[worm].is_within(wide[worm]) }
}
