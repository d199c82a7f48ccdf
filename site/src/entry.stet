// The entries that a player can make in a worm's note.
import ./alarm { Reach }
import ./note { Note, exactly }

pub type Entry = exact(Reach) | at_least(Reach) | at_most(Reach) | erase

pub fn Entry.is_in(self, note: Note) -> Bool {
  match self {
    :exact(reach) => note == exactly(reach)
    :at_least(reach) => not note.is_exact() and note.least == reach
    :at_most(reach) => not note.is_exact() and note.most == reach
    :erase => note.is_blank()
  }
}

// Making an entry again takes it off. A bound keeps the opposite bound, if the two can both be
// true.
pub fn Entry.made_on(self, note: Note) -> Note {
  bounds = if note.is_exact() { Note {} } else { note }
  match self {
    :exact(reach) if not @is_in(note) => exactly(reach)
    :exact(_) | :erase => Note {}
    :at_least(_) if @is_in(note) => Note { most: note.most }
    :at_most(_) if @is_in(note) => Note { least: note.least }
    :at_least(least) => Note { least, most: if bounds.most >= least { bounds.most } else { 4 } }
    :at_most(most) => Note { least: if bounds.least <= most { bounds.least } else { 1 }, most }
  }
}
