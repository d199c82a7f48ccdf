// The state of the game that's being played.
import router
import storage
import extra/undo
import widgets/dialog
import ./hint { Hint, advice_for }
import ./entry { Entry }
import ./mark { Mark }
import ./note { calmest }
import ./progress { Progress }
import ./reef { ReefId }
import ./replay
import ./scene { calm_scene, touch_scene }
import ./supposition { supposition_of }
import ./work { Work }

pub live saved = storage.slot("tube-worms", Progress {}, on.outside_change: take_other_tabs_work())

pub var reef = wanted_reef().build()
pub var work = @saved.value.work_for(@reef)
pub live notes = @work.notes
pub var history = undo.History<Work>.new()
pub var selected: Int? = none
pub var advice: Hint? = none

// The worms whose notes were just changed by noting limits, for the caption to name.
pub var limited: List<Int> = []

// What's proved about hints and about winning takes it that the notes keep the givens.
tested claim @notes == @reef.puzzle.restored(@notes)

// The notes and marks in play are the ones that a reload would bring back, unless a save has
// failed.
tested claim @work == @saved.value.work_for(@reef)

// This is none only on a finished reef, where the player may touch any worm.
pub var shown_touch: Int? = if @reef.puzzle.is_solved_by(@notes) { none } else { 0 }

pub live verdicts = @reef.puzzle.verdicts_under(@notes)
pub live clashes = @work.clashes(@reef.puzzle)
pub live can_write = @selected is some(worm) and not @reef.puzzle.is_given(worm)
pub live is_finished = @reef.puzzle.is_solved_by(@notes)

pub live can_mark_selected = (@shown_touch, @selected) is (some(touch), some(worm))
  and @work.can_mark(@reef.puzzle, touch, worm)

pub live can_note_limits =
  @shown_touch is some(touch) and @work.with_limits(@reef.puzzle, touch) != @work

// The selected worm's mark, on the touch that's shown.
pub live selected_mark = if @selected is some(worm) { @still.worms[worm].mark } else { none }

live chain = match @advice {
  some(:deduction(touch, step)) =>
    supposition_of(@reef.puzzle.worms, @notes, @reef.puzzle.touches[touch], step).chain
  else => []
}

live still = match @shown_touch {
  some(index) => touch_scene(@reef.puzzle, @notes, @selected, index)
    .with_marks(@work.marks[index], @clashes[index])
    .with_chain(@chain)
  none => calm_scene(@reef.puzzle, @notes, @selected)
}

pub live picture = if replay.playback is some(moment) { @still.during(moment) } else { @still }

// The address decides which reef is open, so links and the Back button work.
task follow_address {
  restart on router.url

  id = wanted_reef()
  if id != @reef.id { open(id) }
  slug = id.slug()
  if router.query("reef") != some(slug) { router.replace("?reef={slug}") }
  if @saved.value.last_reef != slug { @saved.change(it => it.last_reef = copy slug) }
}

fn wanted_reef() -> ReefId {
  if ReefId.from_slug(router.query("reef") else "") is some(id) { return id }
  ReefId.from_slug(@saved.value.last_reef) else ReefId {}
}

fn open(id: ReefId) {
  @reef = id.build()
  @work = @saved.value.work_for(@reef)
  @history.clear()
  @selected = none
  @limited.clear()
  clear_stage()
  @shown_touch = if @is_finished { none } else { 0 }
}

pub fn go_to(id: ReefId) {
  if id != @reef.id { router.push("?reef={id.slug()}") }
}

pub fn select(worm: Int?) {
  @selected = if @is_finished { none } else { worm }
}

pub fn press_worm(worm: Int) {
  select(worm)
  if @is_finished {
    @shown_touch = none
    @limited.clear()
    replay.play(@reef.puzzle.worms, calmest(@notes), worm)
  }
}

// A touch that's solved is replayed, and any other is shown as it ended.
pub fn show_touch(index: Int) {
  turn_to(index)
  if @verdicts[index] == :solved {
    replay.play(@reef.puzzle.worms, calmest(@notes), @reef.puzzle.touches[index].worm)
  }
}

// Shows a touch as it ended, even if it's solved.
fn turn_to(index: Int) {
  if @shown_touch != some(index) { @limited.clear() }
  @shown_touch = index
  clear_stage()
}

// A replay or a hint is about one touch and what was written, so it ends when either changes.
fn clear_stage() {
  replay.stop()
  @advice = none
}

pub fn ask_for_hint() {
  found = advice_for(@reef.puzzle, @work, @shown_touch else 0) else return
  if found is :deduction(touch, _) | :wrong_mark(touch, _) {
    // The touch may be solved, but its replay would hide the marks.
    turn_to(touch)
  }

  select(found.worm())
  @advice = found
}

pub fn take_hint() {
  taken = @advice else return
  select(taken.worm())
  catch_up()
  write(taken.taken_on(@reef.puzzle, @work))
}

pub fn make_entry(entry: Entry) {
  worm = @selected else return
  note = entry.made_on(@notes[worm])
  catch_up()
  write(@work.with_note(@reef.puzzle, worm, note))
}

pub fn make_mark(mark: Mark) {
  (some(touch), some(worm)) = (@shown_touch, @selected) else return
  made = mark.made_on(@selected_mark)
  catch_up()
  write(@work.with_mark(@reef.puzzle, touch, worm, made))
}

pub fn note_limits() {
  touch = @shown_touch else return
  catch_up()
  written = @work.with_limits(@reef.puzzle, touch)
  changed = @work.notes_changed_in(written)
  if changed.is_empty() { return }
  write(written)
  @limited = changed
}

// A reload empties Undo, so a slip here could lose all of a reef's work.
pub action ask_to_start_over() {
  skip if running

  named = @reef.id
  is_agreed = await dialog.confirm(
    "Start {named.title()} over?",
    detail: "This clears all your notes and marks on this reef.",
    accept: "Clear it",
    decline: "Keep it",
    is_destructive: true,
  )
  if is_agreed and @reef.id == named { start_over() }
}

fn start_over() {
  catch_up()
  write(Work.fresh(@reef.puzzle))
}

pub fn step_back() {
  catch_up()
  var earlier = copy @work
  if @history.undo(edit earlier) { step_to(earlier) }
}

pub fn step_forward() {
  catch_up()
  var later = copy @work
  if @history.redo(edit later) { step_to(later) }
}

// A mark only shows on its own touch, so from any other the step would seem to do nothing.
fn step_to(other: Work) {
  if @work.touch_of_lone_mark_change(other) is some(touch) {
    turn_to(touch)
    Window.scroll_into_view("touch-{touch}")
  }

  play_on(other)
}

fn write(written: Work) {
  if written == @work { return }
  @history.record(@work)
  play_on(written)
}

// Every change that the player makes to the notes or the marks ends here.
fn play_on(written: Work) {
  show_work(written)
  played = @reef
  @saved.change(it => it.keep(played, written))
}

fn show_work(written: Work) {
  was_solved = @shown_touch is some(shown) and @verdicts[shown] == :solved
  @work = written
  @limited.clear()
  clear_stage()
  if @is_finished { celebrate() } else if not was_solved { show_touch(@shown_touch else 0) }
}

// Plays the widest wave that the player was shown.
fn celebrate() {
  if @reef.puzzle.touches.max_by(touch => touch.total()) is some(widest) { press_worm(widest.worm) }
}

// A reef's work is saved whole, so a change has to start from the newest, even if this tab has
// yet to hear of them.
fn catch_up() { @saved.read_again() }

// Undo is cleared, or it could erase what was written there.
fn take_other_tabs_work() {
  theirs = @saved.value.work_for(@reef)
  if theirs == @work { return }
  show_work(theirs)
  @history.clear()
}
