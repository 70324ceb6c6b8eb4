// What the player is holding, and where they are pointing.
import widgets/toasts
import ../art/geometry { Point }
import ../rules/card { Prospect, prospects }
import ../rules/ground { tiles_around }
import ../rules/land { Plot }
import ../rules/tile { Tile }
import ../words
import ./figures
import ./game
import ./inquiry
import ./moves
import ./viewport

pub type Tool = place(Tile) | clear | trace

// A mouse or a finger stays at its pixel while the map moves. The arrow keys stay with their plot.
pub type Aim = nowhere | pixel(Point) | plot(Plot)

var held = Tool.place(:cottage)
var aim = Aim.nowhere

live pointed: Plot? = match @aim {
  :nowhere => none
  :pixel(pixel) => viewport.plot_at(pixel)
  :plot(plot) => plot
}

// This is the plot that's outlined.
pub live cursor: Plot? = if @pointed is some(plot) and plot.is_open_to(game.town.generation) {
  plot
} else {
  none
}

tested claim if @cursor is some(plot) { plot.is_open_to(game.town.generation) }

// Clearing is only for the hamlet, and tracing takes its place once there's something to trace.
pub live tool: Tool = match (@held, game.phase) {
  (_, :finished) => :trace
  (:place(tile), _) => :place(tile)
  (_, :founding) => :clear
  else => :trace
}

// This is the tile that a click would place, or none if it wouldn't place one.
pub live tile_to_place: Tile? = match (@tool, @cursor) {
  (:place(tile), some(plot))
    if game.phase == :founding or game.town.objection(plot, tile) is none => tile
  else => none
}

// These are the pairings that a click would make, or none if it wouldn't make a correction.
pub live foreseen: List<Prospect>? = match (@tile_to_place, @cursor) {
  (some(tile), some(plot)) if game.phase == :correcting =>
    prospects(figures.customs, tile, tiles_around(game.town.ground, plot))
  else => none
}

pub fn shows_tile_away_from(pixel: Point) -> Bool {
  @tile_to_place is not none and @cursor != viewport.plot_at(pixel)
}

pub fn pick_up(chosen: Tool) { @held = chosen }

pub fn point_at(chosen: Aim) { @aim = chosen }

pub fn use_tool() {
  plot = @cursor else return inquiry.close()
  if game.phase == :founding { return paint(plot) }
  match @tool {
    :place(tile) => moves.correct(plot, tile) catch reason {
      toasts.show(words.refusal(reason, tile))
    }
    :trace if game.town.ground.has(plot) => inquiry.ask(:plot(plot))
    else => inquiry.close()
  }
}

// This changes only a hamlet that hasn't been handed on.
pub fn paint(plot: Plot) {
  match @tool {
    :place(tile) => moves.lay_out(plot, tile)
    :clear => moves.lay_out(plot, none)
    :trace => {}
  }
}
