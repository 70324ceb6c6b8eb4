import random { Rng }
import ./amendments { Amendment, Correction }
import ./land { Plot }
import ./planner { next_plot }
import ./sketch { Sketch, hamlet_from }
import ./tile { Tile }
import ./town { Generation, Town }

// These are the middle plots of the first two districts.
pub const morningside = Plot(7, -3)
pub const nether_end = Plot(3, 4)

pub fn corrected(plot: Plot, tile: Tile, replaced: Tile?, generation: Generation) -> Amendment {
  Amendment { change: :correction(Correction { plot, tile, replaced }), generation }
}

// Builds on each bare plot in turn, always with the first idea in the hat.
pub fn fill_bare_plots(edit town: Town) {
  for plot in town.bare_plots() { town.build(plot, 0) }
}

// Builds the rest of the district as the page does, on the plots that the planner picks.
fn follow_planner(edit town: Town, edit luck: Rng) {
  while next_plot(town, luck.below(1_000_000)) is some(plot) {
    town.build(plot, luck.below(1_000_000))
  }
}

pub fn hamlet_of_two_lanes() -> Town {
  var town = Town()
  town.lay_out(Plot(0, 0), :lane)
  town.lay_out(Plot(1, 0), :lane)
  town
}

// Grandmother lays two lanes, and the children copy them on the other 72 plots.
pub fn two_lanes() -> Town {
  var town = hamlet_of_two_lanes()
  hand_down(edit town)
  town
}

// The children have built Morningside beside the Mill pond sketch.
pub fn mill_pond() -> Town {
  var town = hamlet_from(Sketch.mill_pond.plan)
  hand_down(edit town)
  town
}

// Hands the town on, and has the next district built.
pub fn hand_down(edit town: Town, seed: Int = 1) {
  var luck = random.new(seed)
  town.hand_on()
  follow_planner(edit town, edit luck)
}

// Has the same builders lay out their district afresh.
pub fn rebuild(edit town: Town, seed: Int = 1) {
  var luck = random.new(seed)
  town.try_again()
  follow_planner(edit town, edit luck)
}

// Hands a hamlet down through all six generations, with no corrections.
pub fn grown(take town: Town, seed: Int) -> Town {
  var luck = random.new(seed)
  while not town.is_finished() {
    town.hand_on()
    follow_planner(edit town, edit luck)
  }

  town
}
