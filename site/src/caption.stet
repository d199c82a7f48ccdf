// The lines above the reef, which say what it's showing.
import icons { Icon }
import ./clash { left_to_place }
import ./game
import ./hint { Hint }
import ./hint_words { explain }
import ./mark { has_any }
import ./replay
import ./words {
  describe_clash, describe_left_to_place, describe_touch, describe_verdict, describe_wave, list_of,
}

pub view Caption() {
  <div class="caption" role="status">
    if game.shown_touch is some(index) { <TouchCaption index={index}/> } else { <FreePlayCaption/> }
    if not game.limited.is_empty() {
      <p class="limited">"Noted limits for {list_of(game.limited)}."</p>
    }
  </div>
}

view TouchCaption(index: Int) {
  touch = game.reef.puzzle.touches[index]

  <h2>{describe_touch(touch)}</h2>
  if game.shown_hint is some(hint) { <HintLine hint={hint}/> } else { <VerdictLine index={index}/> }
}

view VerdictLine(index: Int) {
  puzzle = game.reef.puzzle
  verdict = game.verdicts[index]
  marks = game.work.marks[index]
  clash = game.clashes[index]

  <p
    class.solved={verdict == :solved}
    class.broken={verdict is :broken(_)}
    class.clash={clash is not none}
  >
    if clash is some(trouble) {
      {describe_clash(trouble, marks, verdict)}
    } else if verdict == :open and has_any(marks) {
      {describe_left_to_place(left_to_place(puzzle.worms, puzzle.touches[index], marks))}
    } else {
      {describe_verdict(puzzle.worms, game.notes, puzzle.touches[index], verdict)}
    }
    if verdict == :solved {
      <button class="small" on.click={game.show_touch(index)}>
        <Icon name={icons.play}/>"Replay"
      </button>
    }
  </p>
}

view HintLine(hint: Hint) {
  <p class="hint">
    <span>{explain(game.reef.puzzle, game.notes, hint)}</span>
    <button class="small" on.click={game.take_hint()}>
      if hint is :deduction(_, _) { "Write it in" } else { "Erase it" }
    </button>
  </p>
}

view FreePlayCaption() {
  <h2 class="solved">"You know every worm here!"</h2>
  <p>
    if replay.playback is some(moment) {
      {describe_wave(moment.touched, moment.wave.count(beat => beat is not none))}
    } else {
      "Touch any of them, and watch the alarm spread."
    }
  </p>
}
