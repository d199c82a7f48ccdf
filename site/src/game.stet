// The state of the game that's being played.
import ./mark { Mark }
import ./note { Note }
import ./reef { ReefId }
import ./scene { touch_scene }
import ./verdict { judge }

pub var reef = ReefId {}.build()
pub var notes: List<Note> = @reef.puzzle.givens
pub var selected: Int? = none
pub var shown_touch = 0

pub live verdicts = @reef.puzzle.touches.map(touch => judge(@reef.puzzle.worms, @notes, touch))
pub live picture = touch_scene(@reef.puzzle, @notes, @selected, @reef.puzzle.touches[@shown_touch])
pub live can_mark = @selected is some(worm) and not @reef.puzzle.is_given(worm)

pub fn select(worm: Int?) { @selected = worm }

pub fn show_touch(index: Int) { @shown_touch = index }

pub fn make_mark(mark: Mark) {
  worm = @selected else return
  @notes = @reef.puzzle.with_note(@notes, worm, mark.made_on(@notes[worm]))
}
