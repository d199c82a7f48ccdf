import widgets/tooltips
import ./pad
import ./stage

view Page() {
  <div class="game dark">
    <header>
      <h1>"The Shyest Tube Worms"</h1>
    </header>
    <main>
      <stage.Picture/>
      <stage.Seabed/>
      <pad.Pad/>
    </main>
    <tooltips.Tooltips/>
  </div>
}
