import browser
import ../art/camera { Camera }
import ../art/geometry { Point }
import ../art/scene { draw_sample, repaint }
import ../rules/tile { Tile }

// A tile by itself, drawn just as it is on the map.
pub view TileIcon(tile: Tile) {
  <canvas
    class="tile-icon"
    aria-hidden="true"
    key={tile}
    on.mount={keep_drawn(element, tile)}
  ></canvas>
}

// A restart of the browser's graphics gives the canvas back blank.
fn keep_drawn(canvas: HTMLCanvasElement, tile: Tile) {
  draw_icon(canvas, tile)
  canvas.on_contextrestored(_ => draw_icon(canvas, tile))
}

fn draw_icon(canvas: HTMLCanvasElement, tile: Tile) {
  camera = Camera { center: Point(0.0, -18.0), scale: 0.8, size: Point(96.0, 112.0) }
  repaint(canvas, camera, pen => draw_sample(pen, tile))
}
