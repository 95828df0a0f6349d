import ./controls
import ./keys
import ./performance
import ./stage { Stage }

view Page() {
  <main class="dark" on.keydown={keys.press(event)}>
    <header>
      <h1>"The Dancing Plank Doll"</h1>
      <p class="for-mouse">
        "Drum the plank with "
        <b>"A S D F"</b>
        ". Move the pointer, or use the arrow keys, to raise, lower and lean him."
      </p>
      <p class="for-touch">
        "Drum on the four pads. Drag on the stage to raise, lower and lean him."
      </p>
    </header>
    <div class="instrument">
      <div class="proscenium">
        <Stage/>
        <p id="stance">{performance.hold.description()}</p>
      </div>
      <controls.Pads/>
    </div>
  </main>
}
