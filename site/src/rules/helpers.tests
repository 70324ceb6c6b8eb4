import random { Rng }
import ./amendments { Amendment, Correction }
import ./land { Plot }
import ./planner { next_plot }
import ./tile { Tile }
import ./town { Generation, Town }

pub fn corrected(plot: Plot, tile: Tile, replaced: Tile?, generation: Generation) -> Amendment {
  Amendment { change: :correction(Correction { plot, tile, replaced }), generation }
}

pub fn build_district(edit town: Town, edit luck: Rng) {
  while next_plot(town, luck.below(1_000_000)) is some(plot) {
    town.build(plot, luck.below(1_000_000))
  }
}

// Hands a hamlet down through all six generations, with no corrections.
pub fn grown(take town: Town, seed: Int) -> Town {
  var luck = random.new(seed)
  while not town.is_finished() {
    town.hand_on()
    build_district(edit town, edit luck)
  }

  town
}
