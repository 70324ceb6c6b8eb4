// The town, and every way in which it can change.
import ./customs { Example, is_custom }
import ./ground { Ground, is_set, study }
import ./land { Plot }
import ./piece { Piece }
import ./tile { Tile }

pub const last_generation = 6

// The generation after the last builds nothing, and only admires the town.
pub type Generation = Int where 0 <= it <= last_generation + 1

pub type Refusal = not_our_land | nothing_to_study

pub type Town {
  pub readonly ground: Ground = Map(),
  pub readonly examples: List<Example> = [],
  pub readonly generation: Generation = 0,
}
  // Every example was set by the player in an earlier generation, and the player's tile still
  // stands.
  claim every example in @examples {
    0 <= example.generation < @generation
      and example.plot.is_beside(example.neighbor_plot)
      and @ground.get(example.plot)
        == Piece { work: :placed(example.tile), generation: example.generation }
  }

pub fn Town.new() -> Town { Town {} }

pub fn Town.is_founding(self) -> Bool { @generation == 0 }

// Puts a tile in the hamlet, or clears the plot if `tile` is none. Until the hamlet is handed on,
// the player may rearrange it freely.
pub fn Town.lay_out(edit self, plot: Plot, tile: Tile?) {
  claim succeeds == (old @generation == 0 and plot.is_open_to(0))
  claim if fails { identical(self, old self) } else { ground.tile_at(@ground, plot) == tile }
  claim every other: Plot {
    other == plot or @ground.get(other) == (old @ground).get(other)
  }

  if not (@is_founding() and plot.is_open_to(0)) { fail Refusal.not_our_land }
  if tile is some(chosen) {
    @ground[plot] = Piece { work: :placed(chosen), generation: 0 }
  } else {
    _ = @ground.swap_remove(plot)
  }
}

// Lists the examples that the player has set in this generation, which the next will inherit.
pub fn Town.new_examples(self) -> List<Example> { study(@ground, @generation) }

pub fn Town.hand_on(edit self) {
  claim identical(@ground, old @ground)
  claim if fails {
    identical(self, old self)
  } else {
    @generation == old @generation + 1 and @examples == old @examples + old @new_examples()
  }

  lessons = @new_examples()
  if @is_founding() and lessons.is_empty() { fail Refusal.nothing_to_study }
  @examples += lessons
  @generation += 1
}
