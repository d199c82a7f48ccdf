// The bar along the top.
import icons { Icon }
import ./game

pub view Toolbar() {
  <header>
    <h1>"The Shyest Tube Worms"</h1>
    <div class="tools">
      <Tool label="Undo" disabled={not game.history.can_undo()} on.click={game.step_back()}>
        <Icon name={icons.undo_2}/>
      </Tool>
      <Tool label="Redo" disabled={not game.history.can_redo()} on.click={game.step_forward()}>
        <Icon name={icons.redo_2}/>
      </Tool>
      <Tool
        label="Start over"
        disabled={game.notes == game.reef.puzzle.givens}
        on.click={game.start_over()}
      >
        <Icon name={icons.trash_2}/>
      </Tool>
    </div>
  </header>
}

view Tool(label: Str, children: view(), ...button) {
  <button class="ghost icon" aria-label={label} data-tip={label} ...>children()</button>
}
