// The list of touches, with what each one showed and how the notes fare against it.
import icons { Icon }
import ./game
import ./help
import ./names { name_of, rock_of }
import ./scene { tallies_of }
import ./touch { Touch }
import ./verdict { Verdict }
import ./words { followers_of }

pub view TouchList() {
  solved = game.verdicts.count(verdict => verdict == :solved)

  <aside aria-label="Touches">
    <header>
      <h2>"Touches"</h2>
      <p>"{solved} of {game.verdicts.size} solved"</p>
    </header>
    <ol>
      for index, touch in game.reef.puzzle.touches key index {
        <li>
          <button
            id="touch-{index}"
            class="plain touch"
            aria-pressed={game.shown_touch == some(index)}
            on.click={game.show_touch(index)}
          >
            <strong><Icon name={icons.pointer}/>{name_of(touch.worm)}</strong>
            <span class="standing">
              <Status verdict={game.verdicts[index]}/>
              if game.clashes[index] is not none {
                <span class="clash"><Icon name={icons.zap}/><span>"Clash"</span></span>
              }
            </span>
            <Result touch={touch}/>
          </button>
        </li>
      }
    </ol>
    <help.Primer/>
  </aside>
}

view Status(verdict: Verdict) {
  match verdict {
    :open => <span class="verdict"><Icon name={icons.circle_dashed}/><span>"Open"</span></span>
    :solved => <span class="verdict solved">
      <Icon name={icons.circle_check}/><span>"Solved"</span>
    </span>
    :broken(_) => <span class="verdict broken">
      <Icon name={icons.triangle_alert}/><span>"Conflict"</span>
    </span>
  }
}

view Result(touch: Touch) {
  worms = game.reef.puzzle.worms

  <span class="result">
    if touch.is_counted() {
      "Counted:"
      for tally in tallies_of(worms, touch) key tally.rock {
        if tally.ducked == 0 { continue }
        rock = rock_of(tally.rock)
        <span class="tag" style.--hue={rock.hue}>"{rock.title} {tally.ducked}"</span>
      }
    } else if touch.total() == 1 {
      "Nobody else ducked"
    } else {
      "Also ducked:"
      for worm in followers_of(touch) {
        <span class="tag" style.--hue={rock_of(worms[worm].rock).hue}>{name_of(worm)}</span>
      }
    }
  </span>
}
