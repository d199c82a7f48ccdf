// The buttons below the reef, which write notes and marks or lead on to another reef.
import icons { Icon }
import ./game
import ./entry { Entry }
import ./mark { Mark }
import ./names { name_of }

pub view Pad() {
  <div class="pad" role="group" aria-label="Alarm distance">
    <p>
      if game.selected is some(worm) {
        <strong>{name_of(worm)}</strong>
        if game.reef.puzzle.is_given(worm) {
          " is given, as no touch could reveal it"
        } else {
          " ducks for any worm within"
        }
      } else {
        "Pick a worm to note its alarm distance"
      }
    </p>
    <div class="numbers">
      for reach in 1..=4 {
        <EntryButton entry={:exact(reach)} label="{reach}">"{reach}"</EntryButton>
      }
    </div>
    <div class="bounds">
      for reach in 2..=3 {
        <EntryButton entry={:at_most(reach)} label="At most {reach}">"≤{reach}"</EntryButton>
      }
      for reach in 2..=3 {
        <EntryButton entry={:at_least(reach)} label="At least {reach}">"≥{reach}"</EntryButton>
      }
      <button
        aria-label="Erase"
        data-tip="Erase"
        disabled={not game.can_write}
        on.click={game.make_entry(:erase)}
      >
        <Icon name={icons.eraser}/>
      </button>
    </div>
    if game.reef.puzzle.touches.any(touch => touch.is_counted()) { <MarkButtons/> }
    <button class="limits" disabled={not game.can_note_limits} on.click={game.note_limits()}>
      "Note limits"
    </button>
  </div>
}

view MarkButtons() {
  <div class="marks" role="group" aria-label="Your guess on this touch">
    for mark in Mark.all {
      <button
        aria-pressed={game.selected_mark == some(mark)}
        disabled={not game.can_mark_selected}
        on.click={game.make_mark(mark)}
      >
        <Icon name={if mark == :ducked { icons.chevron_down } else { icons.sprout }}/>
        {mark.title}
      </button>
    }
  </div>
}

view EntryButton(entry: Entry, label: Str, children: view()) {
  <button
    aria-label={label}
    aria-pressed={game.selected is some(worm) and entry.is_in(game.notes[worm])}
    disabled={not game.can_write}
    on.click={game.make_entry(entry)}
  >
    children()
  </button>
}

pub view Onward() {
  id = game.reef.id

  <div class="pad onward">
    <p><strong>"{id.title()} is solved."</strong></p>
    if game.saved.value.next_unsolved(id.level, id.number) is some(next) {
      <button class="primary" on.click={game.go_to(next)}>
        "Next reef" <Icon name={icons.arrow_right}/>
      </button>
    }
    if id.level.deeper() is some(level)
        and game.saved.value.next_unsolved(level, 0) is some(deeper) {
      <button on.click={game.go_to(deeper)}>"Go deeper" <Icon name={icons.arrow_down}/></button>
    }
  </div>
}
