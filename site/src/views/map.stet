// The map is two canvases: the still town, and over it whatever moves.
import browser
import ../art/scene { draw_town, repaint }
import ../state/game
import ../state/hand
import ../state/pointer
import ../state/viewport
import ./overlay { animate }

pub view TownMap() {
  task paint_town {
    restart on game.town, viewport.camera

    await next_draw()
    canvas = document.element("canvas#town")
    repaint(canvas, viewport.camera, pen => draw_town(pen, game.town, viewport.camera))
  }

  <div
    id="map"
    class="map"
    on.mount={follow_size(element)}
    on.pointerdown={pointer.press(event)}
    on.pointermove={pointer.move(event)}
    on.pointerup={pointer.lift(event)}
    on.pointercancel={pointer.cancel(event)}
    on.pointerleave={hand.point_at(none)}
  >
    <canvas id="town"></canvas>
    <canvas id="overlay" on.mount={await animate(element)}></canvas>
  </div>
}

fn follow_size(element: HTMLElement) {
  measure(element)
  ResizeObserver(_ => measure(element)).observe(element)
}

fn measure(element: HTMLElement) {
  box = element.get_bounding_client_rect()
  viewport.resize(box.width, box.height)
}
