// Paints the map's upper canvas on every frame.
import browser
import ../art/brush { Pen }
import ../art/life
import ../art/marks
import ../art/scene { repaint }
import ../art/threads
import ../state/game
import ../state/hand
import ../state/inquiry
import ../state/viewport

pub fn animate(canvas: HTMLCanvasElement) {
  var last_frame = await Window.next_frame()
  loop {
    now = await Window.next_frame()

    // For someone who asks for less motion, the clock stands still and every move ends at once.
    is_still = Window.matches_media("(prefers-reduced-motion: reduce)")
    (seconds, elapsed) = if is_still {
      (0.0, 60.0)
    } else {
      (now / 1000.0, (now - last_frame) / 1000.0)
    }

    last_frame = now
    viewport.glide(elapsed)
    repaint(canvas, viewport.camera, pen => draw_overlay(pen, seconds))
  }
}

fn draw_overlay(pen: Pen, seconds: F64) {
  life.draw_life(pen, game.town.ground, viewport.camera, seconds)
  if inquiry.answer is not none { draw_trace(pen, seconds) }
  if hand.cursor is some(plot) { marks.draw_cursor(pen, plot) }
}

fn draw_trace(pen: Pen, seconds: F64) {
  threads.draw_veil(pen, inquiry.plots)

  // The holes in the veil take the sails and ducks with them, so those are drawn again.
  for plot in inquiry.plots { life.draw_life_on(pen, game.town.ground, plot, seconds) }
  if inquiry.subject is some(:plot(plot)) { threads.draw_outline(pen, plot) }
  if inquiry.threads is [only] {
    for plot in only.example.plots() { threads.draw_outline(pen, plot) }
    threads.draw_thread(pen, only, 4.5)
  } else {
    for thread in inquiry.threads { threads.draw_thread(pen, thread, 2.8) }
  }
}
