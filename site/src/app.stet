import widgets/dialog
import widgets/shortcuts
import widgets/tooltips
import ./caption
import ./commands
import ./game
import ./help
import ./pad
import ./paint/shapes { CanvasLettering, Lettering }
import ./stage
import ./toolbar
import ./touch_list

with Lettering = CanvasLettering {}

// No button or key clears a reef until the player agrees.
claim before game.start_over() { dialog.confirm returned true }

view Page() {
  var listener = shortcuts.Listener()

  <div
    class="game dark"
    on.keydown={
      if @listener.press(event, commands.commands) is some(chosen) {
        commands.run(chosen, is_repeat: event.repeat)
      }
    }
  >
    <toolbar.Toolbar/>
    <main>
      <stage.Picture/>
      <caption.Caption/>
      <stage.Seabed/>
      <help.Reminder/>
      if game.is_finished { <pad.Onward/> } else { <pad.Pad/> }
    </main>
    <touch_list.TouchList/>
    if commands.is_help_open { <help.Help on.close={commands.set_help_open(false)}/> }
    <dialog.ConfirmDialog/>
    <tooltips.Tooltips/>
  </div>
}
