// The town that's being played. Every change goes through the rules in rules/town.
import ../rules/card { customs_from }
import ../rules/land { Plot }
import ../rules/planner { next_plot }
import ../rules/sketch { Sketch, doorstep_plan, hamlet_from }
import ../rules/tile { Tile }
import ../rules/town { Town }

const time_to_study = 900ms
const time_to_lay_a_piece = 200ms

pub type Phase = founding | building | correcting | finished

pub var town = hamlet_from(doorstep_plan)

pub live phase: Phase = if @town.is_founding() {
  :founding
} else if @town.is_finished() {
  :finished
} else if @town.is_building() {
  :building
} else {
  :correcting
}

// The card also counts the examples that the next generation is about to inherit.
pub live examples = @town.examples + @town.new_examples()
pub live customs = customs_from(@examples)

pub live can_hand_on = @phase == :correcting or (@phase == :founding and not @examples.is_empty())

// These are the plots where this generation asks for help.
pub live new_greens = @town.ground.keys().filter(plot => {
  @town.ground.get(plot) is some(piece)
    and piece.is_green()
    and piece.generation == @town.generation
})

pub fn lay_out(plot: Plot, tile: Tile?) {
  if @town.is_founding() and plot.is_open_to(0) { @town.lay_out(plot, tile) }
}

pub fn start_from(start: Sketch) { @town = hamlet_from(start.plan) }

pub fn correct(plot: Plot, tile: Tile) { @town.correct(plot, tile) }

pub fn hand_on() {
  if @can_hand_on { @town.hand_on() }
}

task build_district {
  run while @phase == :building

  await sleep(time_to_study)
  while lay_a_piece(edit @town) { await sleep(time_to_lay_a_piece) }
}

pub fn hurry() {
  while lay_a_piece(edit @town) {}
}

// Returns false if the district is already done.
fn lay_a_piece(edit growing: Town) -> Bool {
  plot = next_plot(growing, luck()) else return false
  growing.build(plot, luck())
  true
}

// The range is so much larger than any hat that each idea is as good as equally likely.
fn luck() -> Size { Random.below(1_000_000_000) }
