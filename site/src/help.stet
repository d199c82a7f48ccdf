// The rules, in brief beside the reef and in full in a dialog.
import icons { Icon }
import widgets/dialog
import widgets/shortcuts
import ./commands
import ./game

pub view Primer() {
  <section class="primer">
    <h2>"Who is how jumpy?"</h2>
    <p><TheRule/></p>
    <p>"Look at what each touch did. Then pick a worm, and write in its distance."</p>
    <button class="link" on.click={commands.set_help_open(true)}>"More about the rules"</button>
  </section>
}

// A narrow screen has no room for the primer, so a new player gets this line there.
pub view Reminder() {
  if game.saved.value.solved.is_empty() { <p class="reminder"><TheRule/></p> }
}

view TheRule() {
  "Each worm has an "
  <strong>"alarm distance"</strong>
  " of 1 to 4 cells, and ducks when any worm that near does. That may set off others."
}

pub view Help(on.close) {
  <dialog.Dialog class="help" aria-label="How to play" on.close={on.close()}>
    <header>
      <h2>"How to play"</h2>
      <button class="ghost icon" aria-label="Close" on.click={on.close()}>
        <Icon name={icons.x}/>
      </button>
    </header>
    <p>
      "Every worm has its own " <strong>"alarm distance"</strong>
      ", from 1 to 4 cells. It ducks whenever another worm ducks within that distance. "
      "Find them all."
    </p>
    <ul>
      <li>
        <strong>"Only the listener's distance counts. "</strong>
        "If a 1 and a 3 are three cells apart, the 1 startles the 3, but the 3 can't startle the 1."
      </li>
      <li>
        <strong>"A touch shows the whole chain reaction, "</strong>
        "but not its order. A worm that stayed out is too far from all that ducked. "
        "One that ducked was near enough to at least one."
      </li>
      <li>
        <strong>"Some touches were only counted. "</strong>
        "A sign that says 2/3 means that two of that rock's three worms ducked. "
        "The touched worm counts too, and a pale worm may be in or out."
      </li>
      <li>
        <strong>"Mark a pale worm "</strong>
        "as Ducked or Stayed out, to pencil in your guess for that touch. "
        "The same mark again rubs it out. Marks never change your notes, or solve a touch."
      </li>
      <li>
        <strong>"A clash "</strong>
        "means that a touch's marks, its counts and your notes can't all be right. "
        "A wrong mark doesn't always clash, but Hint will find it."
      </li>
      <li>
        <strong>"Arrows follow your notes, "</strong>
        "from a worm to each one that it's sure to startle. "
        "Use ≤ and ≥ for what you only partly know."
      </li>
      <li>
        <strong>"Note limits "</strong>
        "does the measuring for the touch on show. Each worm that stayed out has its note narrowed "
        "to less than its distance from the nearest that ducked. Pale worms don't count, even if "
        "they're marked, and a note that would have no distance left is yours to sort out."
      </li>
      <li>
        <strong>"A touch is solved "</strong>
        "once your notes leave it no other way to go, and then it replays as a wave."
      </li>
      <li>
        <strong>"You never have to guess. "</strong>
        "There's one answer, and a distance that no touch could reveal is given, on a dark plate."
      </li>
    </ul>
    <details>
      <summary>"Keys"</summary>
      <shortcuts.Sheet commands={commands.commands}/>
    </details>
  </dialog.Dialog>
}
