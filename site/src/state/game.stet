// The town that's being played. Every change goes through the rules in rules/town.
import ../rules/card { customs_from }
import ../rules/land { Plot }
import ../rules/sketch { Sketch, doorstep_plan, hamlet_from }
import ../rules/tile { Tile }

pub var town = hamlet_from(doorstep_plan)

// The card also counts the examples that the next generation is about to inherit.
pub live examples = @town.examples + @town.new_examples()
pub live customs = customs_from(@examples)

pub fn lay_out(plot: Plot, tile: Tile?) {
  if @town.is_founding() and plot.is_open_to(0) { @town.lay_out(plot, tile) }
}

pub fn start_from(start: Sketch) { @town = hamlet_from(start.plan) }
