// The state of the game that's being played.
import ./mark { Mark }
import ./note { Note }
import ./reef { ReefId }
import ./scene { scene_of }

pub var reef = ReefId {}.build()
pub var notes: List<Note> = @reef.puzzle.givens
pub var selected: Int? = none

pub live picture = scene_of(@reef.puzzle, @notes, @selected)
pub live can_mark = @selected is some(worm) and not @reef.puzzle.is_given(worm)

pub fn select(worm: Int?) { @selected = worm }

pub fn make_mark(mark: Mark) {
  worm = @selected else return
  @notes = @reef.puzzle.with_note(@notes, worm, mark.made_on(@notes[worm]))
}
