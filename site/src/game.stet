// The state of the game that's being played.
import router
import storage
import extra/undo
import widgets/dialog
import ./hint { Hint, next_hint }
import ./entry { Entry }
import ./mark { Mark }
import ./note { Note, calmest }
import ./progress { Progress }
import ./reef { ReefId }
import ./replay
import ./scene { calm_scene, touch_scene }
import ./supposition { supposition_of }
import ./work { Work }

pub live saved = storage.slot("tube-worms", Progress {}, on.outside_change: take_other_tabs_work())

pub var reef = wanted_reef().build()
pub var work = @saved.value.work_for(@reef)
pub live notes = @work.notes
pub var history = undo.History<Work>.new()
pub var selected: Int? = none
pub var shown_hint: Hint? = none

// The worms whose notes were just changed by noting limits, for the caption to name.
pub var limited: List<Int> = []

// What's proved about hints and about winning takes it that the notes keep the givens.
tested claim @notes == @reef.puzzle.restored(@notes)

// The notes and marks in play are the ones that a reload would bring back, unless a save has
// failed.
tested claim @work == @saved.value.work_for(@reef)

// This is none only on a finished reef, where the player may touch any worm.
pub var shown_touch: Int? = if @reef.puzzle.is_solved_by(@notes) { none } else { 0 }

pub live verdicts = @reef.puzzle.verdicts_under(@notes)
pub live clashes = @work.clashes(@reef.puzzle)
pub live can_write = @selected is some(worm) and not @reef.puzzle.is_given(worm)
pub live is_finished = @reef.puzzle.is_solved_by(@notes)

pub live can_mark_selected = (@shown_touch, @selected) is (some(touch), some(worm))
  and @work.can_mark(@reef.puzzle, touch, worm)

pub live can_note_limits =
  @shown_touch is some(touch) and @work.with_limits(@reef.puzzle, touch) != @work

// The selected worm's mark, on the touch that's shown.
pub live selected_mark = if @selected is some(worm) { @still.worms[worm].mark } else { none }

live chain = match @shown_hint {
  some(:deduction(touch, step)) =>
    supposition_of(@reef.puzzle.worms, @notes, @reef.puzzle.touches[touch], step).chain
  else => []
}

live still = match @shown_touch {
  some(index) => touch_scene(@reef.puzzle, @notes, @selected, index)
    .with_marks(@work.marks[index], @clashes[index])
    .with_chain(@chain)
  none => calm_scene(@reef.puzzle, @notes, @selected)
}

pub live picture = if replay.playback is some(moment) { @still.during(moment) } else { @still }

// The address decides which reef is open, so links and the Back button work.
task follow_address {
  restart on router.url

  id = wanted_reef()
  if id != @reef.id { open(id) }
  slug = id.slug()
  if router.query("reef") != some(slug) { router.replace("?reef={slug}") }
  if @saved.value.last_reef != slug { @saved.change(it => it.last_reef = copy slug) }
}

fn wanted_reef() -> ReefId {
  if ReefId.from_slug(router.query("reef") else "") is some(id) { return id }
  ReefId.from_slug(@saved.value.last_reef) else ReefId {}
}

fn open(id: ReefId) {
  @reef = id.build()
  @work = @saved.value.work_for(@reef)
  @history.clear()
  @selected = none
  set_stage(if @is_finished { none } else { 0 })
}

pub fn go_to(id: ReefId) {
  if id != @reef.id { router.push("?reef={id.slug()}") }
}

pub fn select(worm: Int?) {
  @selected = if @is_finished { none } else { worm }
}

pub fn press_worm(worm: Int) {
  select(worm)
  if @is_finished {
    set_stage(none)
    replay_from(worm)
  }
}

// A touch that's solved is replayed, and any other is shown as it ended.
pub fn show_touch(index: Int) {
  turn_to(index)
  replay_if_solved(index)
}

// Shows the next or the previous touch, going round at the ends.
pub fn turn_touches(by: Int) {
  next = if @shown_touch is some(shown) { (shown + by).floor_mod(@verdicts.size) } else { 0 }
  show_touch(next)
  scroll_to_card(next)
}

// Shows a touch as it ended, even if it's solved.
fn turn_to(index: Int) {
  set_stage(index, limited: if @shown_touch == some(index) { @limited } else { [] })
}

// A replay, a hint and the names of the worms that were limited are each about one touch and what
// was written. So this ends them, and is called whenever either changes.
fn set_stage(touch: Int?, take limited: List<Int> = []) {
  replay.stop()
  @shown_hint = none
  @limited = limited
  @shown_touch = touch
}

fn replay_if_solved(index: Int) {
  if @verdicts[index] == :solved { replay_from(@reef.puzzle.touches[index].worm) }
}

fn replay_from(worm: Int) { replay.play(@reef.puzzle.worms, calmest(@notes), worm) }

fn scroll_to_card(touch: Int) { Window.scroll_into_view("touch-{touch}") }

pub fn ask_for_hint() {
  found = next_hint(@reef.puzzle, @work, @shown_touch else 0) else return
  if found is :deduction(touch, _) | :wrong_mark(touch, _) {
    // The touch may be solved, but its replay would hide the marks.
    turn_to(touch)
  }

  select(found.worm())
  @shown_hint = found
}

pub fn take_hint() {
  taken = @shown_hint else return
  select(taken.worm())
  change_work(:hint(taken))
}

pub fn make_entry(entry: Entry) {
  worm = @selected else return
  change_work(:note(worm, entry.made_on(@notes[worm])))
}

pub fn make_mark(mark: Mark) {
  (some(touch), some(worm)) = (@shown_touch, @selected) else return
  change_work(:mark(touch, worm, mark.made_on(@selected_mark)))
}

pub fn note_limits() {
  if @shown_touch is some(touch) { change_work(:limits(touch)) }
}

pub fn step_back() { change_work(:undo) }
pub fn step_forward() { change_work(:redo) }

// A reload empties Undo, so a slip here could lose all of a reef's work.
pub action ask_to_start_over() {
  skip if running

  named = @reef.id
  is_agreed = await dialog.confirm(
    "Start {named.title()} over?",
    detail: "This clears all your notes and marks on this reef.",
    accept: "Clear it",
    decline: "Keep it",
    is_destructive: true,
  )
  if is_agreed and @reef.id == named { change_work(:start_over) }
}

type Change =
  | note(worm: Int, note: Note)
  | mark(touch: Int, worm: Int, mark: Mark?)
  | limits(touch: Int)
  | hint(Hint)
  | start_over
  | undo
  | redo

// Makes any of the player's changes to the notes or the marks, and records, shows and saves it.
fn change_work(change: Change) {
  // A reef's work is saved whole, so a change has to start from the newest, even if this tab has
  // yet to hear of it.
  @saved.read_again()

  var changed = copy @work
  match change {
    :note(worm, note) => changed = @work.with_note(@reef.puzzle, worm, note)
    :mark(touch, worm, mark) => changed = @work.with_mark(@reef.puzzle, touch, worm, mark)
    :limits(touch) => changed = @work.with_limits(@reef.puzzle, touch)
    :hint(taken) => changed = taken.taken_on(@reef.puzzle, @work)
    :start_over => start_over(edit changed)
    :undo => @history.undo(edit changed)
    :redo => @history.redo(edit changed)
  }

  if changed == @work { return }
  if change is :undo | :redo { turn_to_lone_mark(changed) } else { @history.record(@work) }
  show_work(
    changed,
    limited: if change is :limits(_) { @work.notes_changed_in(changed) } else { [] },
  )
  save_work(changed)
}

// The claim in app.stet says when this may be called.
fn start_over(edit cleared: Work) { cleared = Work.fresh(@reef.puzzle) }

// A mark only shows on its own touch, so from any other, Undo would seem to do nothing.
fn turn_to_lone_mark(changed: Work) {
  touch = @work.touch_of_lone_mark_change(changed) else return
  turn_to(touch)
  scroll_to_card(touch)
}

// Puts this work in play, and replays what it has just solved.
fn show_work(changed: Work, take limited: List<Int> = []) {
  was_solved = @shown_touch is some(shown) and @verdicts[shown] == :solved
  @work = changed
  if @is_finished {
    @selected = none
    set_stage(none, limited: limited)
    replay_widest_touch()
  } else {
    touch = @shown_touch else 0
    set_stage(touch, limited: limited)
    if not was_solved { replay_if_solved(touch) }
  }
}

fn replay_widest_touch() {
  if @reef.puzzle.touches.max_by(touch => touch.total()) is some(widest) {
    replay_from(widest.worm)
  }
}

fn save_work(changed: Work) {
  played = @reef
  @saved.change(it => it.keep(played, changed))
}

// Undo is cleared, or it could erase what was written there.
fn take_other_tabs_work() {
  theirs = @saved.value.work_for(@reef)
  if theirs == @work { return }
  show_work(theirs)
  @history.clear()
}
