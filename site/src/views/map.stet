// The map is two canvases: the still town, and over it whatever moves.
import browser
import extra/zoomable/buttons { Buttons }
import ../art/arrivals { Arrivals }
import ../art/crew { Crew }
import ../art/scene { draw_arrivals, draw_town, repaint }
import ../provenance { plot_name }
import ../state/figures
import ../state/game
import ../state/hand
import ../state/keyboard
import ../state/pointer
import ../state/viewport
import ./frames { Frame, next_frame }
import ./overlay { draw_overlay }
import ./preview { Preview }

pub view TownMap() {
  var arrivals = Arrivals(game.town.ground)
  var crew = Crew()
  live rising = @arrivals.rising()

  // Each restart of the browser's graphics gives the canvas back blank.
  var restarts = 0

  task notice_new_pieces {
    restart on game.town

    @arrivals.notice(game.town.ground)
    @crew.send(game.town, if game.phase == :correcting { figures.new_greens } else { [] })
  }

  task paint_town {
    restart on game.town, viewport.camera, @rising, @restarts

    await next_draw()
    canvas = document.element("canvas#town")
    repaint(canvas, viewport.camera, pen => draw_town(pen, game.town, viewport.camera, @rising))
  }

  fn animate(canvas: HTMLCanvasElement) {
    var frame = Frame {}
    loop {
      frame = await next_frame(frame)
      viewport.glide(frame.elapsed)
      @crew.run(frame.elapsed)
      if not @rising.is_empty() { @arrivals.advance(frame.elapsed) }
      repaint(canvas, viewport.camera, pen => {
        draw_arrivals(pen, game.town.ground, @arrivals)
        draw_overlay(pen, @crew, frame.time)
      })
    }
  }

  <div
    id="map"
    class="map"
    role="application"
    aria-label="The map. The arrow keys move between plots, and Enter uses your tool."
    tabindex="0"
    on.keydown={keyboard.press_on_map(event)}
    on.mount={follow_size(element)}
    on.pointerdown={pointer.go_down(event)}
    on.pointermove={pointer.move(event)}
    on.pointerup={pointer.lift(event)}
    on.pointercancel={pointer.cancel(event)}
    on.wheel={pointer.turn_wheel(event)}
    on.pointerleave={hand.point_at(:nowhere)}
  >
    <canvas id="town" on.mount={element.on_contextrestored(_ => @restarts += 1)}></canvas>
    <canvas id="overlay" on.mount={await animate(element)}></canvas>
  </div>
  <p id="cursor" class="sr-only" aria-live="polite">
    if hand.cursor is some(plot) { {plot_name(game.town, plot)} }
  </p>
  <Preview/>
  <Buttons
    can_zoom_in={viewport.can_zoom_in}
    can_zoom_out={viewport.can_zoom_out}
    on.zoom={viewport.zoom(value)}
  />
}

// On a phone, the map is above the story and the card, and may be out of sight.
pub fn scroll_to_map() { Window.scroll_into_view("map") }

fn follow_size(element: HTMLElement) {
  measure(element)
  viewport.skip_glide()
  ResizeObserver(_ => measure(element)).observe(element)
}

fn measure(element: HTMLElement) {
  box = element.get_bounding_client_rect()
  viewport.resize(box.width, box.height)
}
