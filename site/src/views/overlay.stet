// Paints the map's upper canvas on every frame.
import browser
import ../art/brush { Pen, stamp }
import ../art/crew { Crew }
import ../art/evening { draw_geese }
import ../art/geometry { Point, center_of }
import ../art/life
import ../art/marks
import ../art/people { draw_question }
import ../art/scene { draw_sample }
import ../art/threads
import ../rules/land { Plot }
import ../state/figures
import ../state/game
import ../state/hand
import ../state/inquiry
import ../state/viewport

pub fn draw_overlay(pen: Pen, crew: Crew, seconds: F64) {
  if inquiry.answer is none { draw_bustle(pen, crew, seconds) } else { draw_trace(pen, seconds) }
  if hand.cursor is some(plot) { draw_hand(pen, plot) }
}

fn draw_bustle(pen: Pen, crew: Crew, seconds: F64) {
  life.draw_life(pen, game.town.ground, viewport.camera, seconds)
  if figures.latest_thread is some(thread) { threads.draw_thread(pen, thread, 2.8) }
  crew.draw(pen, game.town.generation, seconds)
  if game.phase == :finished { draw_geese(pen, seconds) }
  for plot in figures.new_greens {
    bob = Point(0.0, (seconds * 3.0 + F64(plot.q)).sin() * 2.5)
    stamp(pen, center_of(plot) + bob, () => draw_question(pen), size: 1.2)
  }
}

// Marks the plot under the pointer, with a small copy of the tile if it could be placed there.
fn draw_hand(pen: Pen, plot: Plot) {
  marks.draw_cursor(pen, plot)
  if hand.tile_to_place is some(tile) {
    stamp(pen, center_of(plot) + Point(0.0, -8.0), () => draw_sample(pen, tile), size: 0.68)
  }
}

fn draw_trace(pen: Pen, seconds: F64) {
  threads.draw_veil(pen, inquiry.plots)

  // The holes in the veil would erase sails and ducks, so those go over it and are faded
  // separately.
  pen.global_alpha = 0.4
  life.draw_life(pen, game.town.ground, viewport.camera, seconds)
  pen.global_alpha = 1
  for plot in inquiry.plots { life.draw_life_on(pen, game.town.ground, plot, seconds) }
  if inquiry.subject is some(:plot(plot)) { threads.draw_outline(pen, plot) }
  if inquiry.threads is [only] {
    for plot in only.example.plots() { threads.draw_outline(pen, plot) }
    threads.draw_thread(pen, only, 4.5)
  } else {
    for thread in inquiry.threads { threads.draw_thread(pen, thread, 2.8) }
  }
}
