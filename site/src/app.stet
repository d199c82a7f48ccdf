import widgets/tooltips
import ./caption
import ./game
import ./pad
import ./stage
import ./toolbar
import ./touch_list

view Page() {
  <div class="game dark">
    <toolbar.Toolbar/>
    <main>
      <stage.Picture/>
      <caption.Caption/>
      <stage.Seabed/>
      if game.is_finished { <pad.Onward/> } else { <pad.Pad/> }
    </main>
    <touch_list.TouchList/>
    <tooltips.Tooltips/>
  </div>
}
