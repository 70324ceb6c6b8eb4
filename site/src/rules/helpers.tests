import random { Rng }
import ./amendments { Amendment, Correction }
import ./land { Plot }
import ./planner { next_plot }
import ./tile { Tile }
import ./town { Generation, Town }

pub fn corrected(plot: Plot, tile: Tile, replaced: Tile?, generation: Generation) -> Amendment {
  Amendment { change: :correction(Correction { plot, tile, replaced }), generation }
}

pub fn build_district(edit town: Town, edit luck: Rng) {
  while next_plot(town, luck.below(1_000_000)) is some(plot) {
    town.build(plot, luck.below(1_000_000))
  }
}

// Grandmother lays two lanes, and the children copy them on the other 72 plots.
pub fn two_lanes() -> Town {
  var town = Town()
  town.lay_out(Plot(0, 0), :lane)
  town.lay_out(Plot(1, 0), :lane)
  hand_down(edit town)
  town
}

// Hands the town on, and has the next district built.
pub fn hand_down(edit town: Town, seed: Int = 1) {
  var luck = random.new(seed)
  town.hand_on()
  build_district(edit town, edit luck)
}

// Has the same builders lay out their district afresh.
pub fn rebuild(edit town: Town, seed: Int = 1) {
  var luck = random.new(seed)
  town.try_again()
  build_district(edit town, edit luck)
}

// Hands a hamlet down through all six generations, with no corrections.
pub fn grown(take town: Town, seed: Int) -> Town {
  var luck = random.new(seed)
  while not town.is_finished() {
    town.hand_on()
    build_district(edit town, edit luck)
  }

  town
}
