// The lines above the reef, which say what it's showing.
import ./game
import ./words { describe_touch, describe_verdict }

pub view Caption() {
  <div class="caption" role="status">
    verdict = game.verdicts[game.shown_touch]
    <h2>{describe_touch(game.reef.puzzle.touches[game.shown_touch])}</h2>
    <p class.solved={verdict == :solved} class.broken={verdict is :broken(_)}>
      {describe_verdict(game.reef.puzzle.touches[game.shown_touch], verdict)}
    </p>
  </div>
}
