// The dialog for choosing a reef.
import icons { Icon }
import widgets/dialog
import ./game
import ./level { Level }
import ./reef { ReefId }

table blurb_for(level: Level) -> Str {
  :pool   => "Every touch is watched."
  :lagoon => "A touch or two may be only counts."
  :shelf  => "More worms, and more counts."
  :trench => "Counts wherever they'll do."
}

pub view Picker(on.close) {
  <dialog.Dialog class="picker" aria-label="Choose a reef" on.close={on.close()}>
    <header>
      <h2>"Choose a reef"</h2>
      <button class="ghost icon" aria-label="Close" on.click={on.close()}>
        <Icon name={icons.x}/>
      </button>
    </header>
    for level in Level.all {
      <section class="depth-{level.name}">
        <h3>{level.title}</h3>
        <p>"{level.worms} worms. {blurb_for(level)}"</p>
        <div class="reefs">
          for id in game.saved.value.on_offer(level) key id.number {
            <ReefButton id={id} on.close={on.close()}/>
          }
        </div>
      </section>
    }
  </dialog.Dialog>
}

view ReefButton(id: ReefId, on.close) {
  is_solved = game.saved.value.has_solved(id)

  <button
    aria-label={if is_solved { "{id.title()}, solved" } else { id.title() }}
    aria-current={id == game.reef.id}
    class.is-solved={is_solved}
    class.is-wide={id.number >= 1000}
    on.click={
      game.go_to(id)
      on.close()
    }
  >
    "{id.number}"
  </button>
}
