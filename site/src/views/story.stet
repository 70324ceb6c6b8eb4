// Tells the player where the story has got to, and what to do next.
import ../rules/sketch { Sketch }
import ../state/game

pub view Story() {
  <section class="story">
    <h2>"Grandmother’s hamlet"</h2>
    <p>
      "Pick a tile, then click or drag on the land. Build however you please. The children are watching what you put beside what."
    </p>
    <Sketches/>
  </section>
}

view Sketches() {
  <div class="sketches" role="group" aria-label="Hamlets to start from">
    <span>"Or start from"</span>
    for start in Sketch.all {
      <button class="small" on.click={game.start_from(start)}>{start.label}</button>
    }
  </div>
}
