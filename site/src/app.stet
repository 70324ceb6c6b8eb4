import browser
import ./art/camera { Camera }
import ./art/geometry { Point }
import ./art/scene { draw_town, repaint }
import ./rules/sketch { Sketch, hamlet_from }

fn draw_sketch(canvas: HTMLCanvasElement, start: Sketch) {
  town = hamlet_from(start.plan)
  camera = Camera.framing(town.ground.keys() + town.bare_plots(), Point(620.0, 520.0))
  repaint(canvas, camera, pen => draw_town(pen, town, camera))
}

view Page() {
  <main class="row">
    for start in Sketch.all {
      <canvas role="img" aria-label={start.label} on.mount={draw_sketch(element, start)}></canvas>
    }
  </main>
}
