// The map is two canvases: the still town, and over it whatever moves.
import browser
import ../art/life
import ../art/marks
import ../art/scene { draw_town, repaint }
import ../art/brush { Pen }
import ../state/game
import ../state/hand
import ../state/pointer
import ../state/viewport

pub view TownMap() {
  task paint_town {
    restart on game.town, viewport.camera

    await next_draw()
    canvas = document.element("canvas#town")
    repaint(canvas, viewport.camera, pen => draw_town(pen, game.town, viewport.camera))
  }

  <div
    class="map"
    on.mount={follow_size(element)}
    on.pointerdown={pointer.press(event)}
    on.pointermove={pointer.move(event)}
    on.pointerup={pointer.lift(event)}
    on.pointercancel={pointer.cancel(event)}
    on.pointerleave={hand.point_at(none)}
  >
    <canvas id="town"></canvas>
    <canvas id="overlay" on.mount={await animate(element)}></canvas>
  </div>
}

fn follow_size(element: HTMLElement) {
  measure(element)
  ResizeObserver(_ => measure(element)).observe(element)
}

fn measure(element: HTMLElement) {
  box = element.get_bounding_client_rect()
  viewport.resize(box.width, box.height)
}

fn animate(canvas: HTMLCanvasElement) {
  var last_frame = await Window.next_frame()
  loop {
    now = await Window.next_frame()

    // For someone who asks for less motion, the clock stands still and every move ends at once.
    is_still = Window.matches_media("(prefers-reduced-motion: reduce)")
    (seconds, elapsed) = if is_still {
      (0.0, 60.0)
    } else {
      (now / 1000.0, (now - last_frame) / 1000.0)
    }

    last_frame = now
    viewport.glide(elapsed)
    repaint(canvas, viewport.camera, pen => draw_overlay(pen, seconds))
  }
}

fn draw_overlay(pen: Pen, seconds: F64) {
  life.draw_life(pen, game.town.ground, viewport.camera, seconds)
  if hand.cursor is some(plot) { marks.draw_cursor(pen, plot) }
}
