import widgets/tooltips
import ./caption
import ./pad
import ./stage
import ./touch_list

view Page() {
  <div class="game dark">
    <header>
      <h1>"The Shyest Tube Worms"</h1>
    </header>
    <main>
      <stage.Picture/>
      <caption.Caption/>
      <stage.Seabed/>
      <pad.Pad/>
    </main>
    <touch_list.TouchList/>
    <tooltips.Tooltips/>
  </div>
}
