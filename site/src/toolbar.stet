// The bar along the top.
import icons { Icon }
import ./commands
import ./game
import ./picker
import ./sound
import ./work { Work }

pub view Toolbar() {
  var is_picking = false

  <header>
    <h1>"The Shyest Tube Worms"</h1>
    <button class="reef-name" aria-haspopup="dialog" on.click={@is_picking = true}>
      {game.reef.id.title()}
      <Icon name={icons.chevron_down}/>
    </button>
    if @is_picking { <picker.Picker on.close={@is_picking = false}/> }
    <div class="tools">
      <button
        class="ghost ask"
        aria-label="Hint"
        disabled={game.is_finished}
        on.click={game.ask_for_hint()}
      >
        <Icon name={icons.lightbulb}/>
        <span>"Hint"</span>
      </button>
      <Tool label="Undo" disabled={not game.history.can_undo()} on.click={game.step_back()}>
        <Icon name={icons.undo_2}/>
      </Tool>
      <Tool label="Redo" disabled={not game.history.can_redo()} on.click={game.step_forward()}>
        <Icon name={icons.redo_2}/>
      </Tool>
      <Tool
        label="Start over"
        disabled={game.work == Work.fresh(game.reef.puzzle)}
        on.click={game.ask_to_start_over()}
      >
        <Icon name={icons.trash_2}/>
      </Tool>
      <Tool
        label={if sound.is_muted.value { "Turn sound on" } else { "Turn sound off" }}
        on.click={sound.toggle()}
      >
        <Icon name={if sound.is_muted.value { icons.volume_x } else { icons.volume_2 }}/>
      </Tool>
      <Tool label="How to play" on.click={commands.set_help_open(true)}>
        <Icon name={icons.circle_question_mark}/>
      </Tool>
    </div>
  </header>
}

view Tool(label: Str, children: view(), ...button) {
  <button class="ghost icon" aria-label={label} data-tip={label} ...>children()</button>
}
