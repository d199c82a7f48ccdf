// The lines above the reef, which say what it's showing.
import icons { Icon }
import ./game
import ./words { describe_touch, describe_verdict }

pub view Caption() {
  <div class="caption" role="status">
    verdict = game.verdicts[game.shown_touch]
    <h2>{describe_touch(game.reef.puzzle.touches[game.shown_touch])}</h2>
    <p class.solved={verdict == :solved} class.broken={verdict is :broken(_)}>
      {describe_verdict(game.reef.puzzle.touches[game.shown_touch], verdict)}
      if verdict == :solved {
        <button class="small" on.click={game.show_touch(game.shown_touch)}>
          <Icon name={icons.play}/>"Replay"
        </button>
      }
    </p>
  </div>
}
