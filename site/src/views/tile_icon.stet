import browser
import ../art/camera { Camera }
import ../art/geometry { Point }
import ../art/life { draw_life }
import ../art/scene { draw_ground, repaint }
import ../rules/ground { Ground }
import ../rules/land { Plot }
import ../rules/piece { Piece }
import ../rules/tile { Tile }

// A tile by itself, drawn just as it is on the map.
pub view TileIcon(tile: Tile) {
  <canvas
    class="tile-icon"
    aria-hidden="true"
    key={tile}
    on.mount={draw_icon(element, tile)}
  ></canvas>
}

fn draw_icon(canvas: HTMLCanvasElement, tile: Tile) {
  ground: Ground = Map.of([tile], it => (Plot(0, 0), Piece { work: :placed(it), generation: 0 }))
  camera = Camera { center: Point(0.0, -18.0), scale: 0.8, size: Point(96.0, 112.0) }
  repaint(canvas, camera, pen => {
    draw_ground(pen, ground, camera)
    draw_life(pen, ground, camera, 0.0)
  })
}
