// The lines above the reef, which say what it's showing.
import icons { Icon }
import ./game
import ./replay
import ./words { describe_touch, describe_verdict, describe_wave }

pub view Caption() {
  <div class="caption" role="status">
    if game.shown_touch is some(index) { <TouchCaption index={index}/> } else { <FreePlayCaption/> }
  </div>
}

view TouchCaption(index: Int) {
  touch = game.reef.puzzle.touches[index]
  verdict = game.verdicts[index]

  <h2>{describe_touch(touch)}</h2>
  <p class.solved={verdict == :solved} class.broken={verdict is :broken(_)}>
    {describe_verdict(touch, verdict)}
    if verdict == :solved {
      <button class="small" on.click={game.show_touch(index)}>
        <Icon name={icons.play}/>"Replay"
      </button>
    }
  </p>
}

view FreePlayCaption() {
  <h2 class="solved">"You know every worm here!"</h2>
  <p>
    if replay.playback is some(moment) {
      {describe_wave(moment.touched, moment.wave.count(beat => beat is not none))}
    } else {
      "Touch any of them, and watch the alarm spread."
    }
  </p>
}
