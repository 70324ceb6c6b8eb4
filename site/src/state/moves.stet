// The player's moves, each of which Undo can take back.
import ../rules/ground { tile_at }
import ../rules/land { Plot }
import ../rules/pairing { Pairing }
import ../rules/sketch { Sketch, hamlet_from }
import ../rules/tile { Tile }
import ../rules/town { Town }
import ./figures
import ./game
import ./history
import ./press

// These four are aimed at a plot or a line, and would mean something else in another town, where
// Strike may even have become Restore. So they go by the stroke.

pub fn lay_out(plot: Plot, tile: Tile?) {
  if not (game.town.is_founding() and plot.is_open_to(0)) { return }
  if tile_at(game.town.ground, plot) == tile { return }
  change_by_stroke(it => {
    it.lay_out(plot, tile)
    press.notice_paint()
  })
}

pub fn correct(plot: Plot, tile: Tile) { change_by_stroke(it => it.correct(plot, tile)) }

pub fn strike(pairing: Pairing) { change_by_stroke(it => it.strike(pairing)) }

pub fn restore(pairing: Pairing) { change_by_stroke(it => it.restore(pairing)) }

fn change_by_stroke<E>(make_change: fn(edit Town) fails E) fails E {
  match (press.stroke, game.phase) {
    (:cut_off, _) => {}

    // A drag across the hamlet is one step of Undo, however many plots it paints.
    (:painting, :founding) => game.change(make_change)
    else => history.take_step(make_change)
  }
}

// The other moves are buttons that aim at nothing within the town. They begin no stroke, and act on
// the town that's shown when they're clicked.

pub fn start_from(start: Sketch) {
  history.take_step(it => {
    if it.is_founding() { it = hamlet_from(start.plan) }
  })
}

pub fn hand_on() {
  if figures.can_hand_on { history.take_step(it => it.hand_on()) }
}

pub fn try_again() { history.take_step(it => it.try_again()) }
