// Reading the ground: what stands around a plot, and which examples the player has set.
import ./customs { Example, is_custom }
import ./land { Plot }
import ./pairing { Pairing }
import ./piece { Piece }
import ./tile { Tile }

pub type Ground = Map<Plot, Piece>

pub fn tile_at(ground: Ground, plot: Plot) -> Tile? { (try ground.get(plot)).tile() }

pub fn tiles_around(ground: Ground, plot: Plot) -> List<Tile> {
  claim every other, piece in ground {
    if plot.is_beside(other) and piece.tile() is some(tile) { result.has(tile) }
  }

  claim every tile in result {
    any other in plot.neighbors() { tile_at(ground, other) == tile }
  }

  // Each neighbor puts its own ideas in the hat, so two of a kind have to be listed twice.
  claim every tile: Tile {
    result.count(it => it == tile) == plot.neighbors().count(it => tile_at(ground, it) == tile)
  }

  plot.neighbors().filter_map(other => tile_at(ground, other))
}

// Finds an example on each side where a tile that the player placed in this generation meets
// another tile.
pub fn study(ground: Ground, generation: Int) -> List<Example> {
  claim every example in result { is_set(example, ground, generation) }
  claim is_learned(result, ground, generation)

  // Each of those sides counts exactly once, even where both of its tiles are new.
  claim every plot, piece in ground {
    every other_plot, other in ground {
      if piece.is_lesson_of(generation) and plot.is_beside(other_plot) and not other.is_green() {
        any example in result { example.is_between(plot, other_plot) }
      }
    }
  }

  claim every later, example in result {
    every earlier in 0..later {
      not result[earlier].is_between(example.plot, example.neighbor_plot)
    }
  }

  var examples = List<Example>()
  for plot, _ in ground {
    invariant every seen, _ in ground {
      every other: Plot {
        if not _rest.has(seen)
            and seen.is_beside(other)
            and example_between(ground, seen, other, generation) is some(example) {
          examples.has(example)
        }
      }
    }

    invariant every example in examples {
      not _rest.has(example.plot)
        and example_between(ground, example.plot, example.neighbor_plot, generation) == example
    }

    invariant examples.all_distinct(example => (example.plot, example.neighbor_plot))

    examples += examples_around(ground, plot, generation)
  }

  examples
}

fn examples_around(ground: Ground, plot: Plot, generation: Int) -> List<Example> {
  claim every example in result { is_set(example, ground, generation) }
  claim every other: Plot {
    if plot.is_beside(other) and example_between(ground, plot, other, generation) is some(example) {
      result.has(example)
    }
  }

  claim every example in result {
    example_between(ground, plot, example.neighbor_plot, generation) == example
  }

  claim result.all_distinct(example => example.neighbor_plot)

  plot.neighbors().filter_map(other => example_between(ground, plot, other, generation))
}

// Whether an example is really there on the ground, and the player set it in this generation.
pub spec fn is_set(example: Example, ground: Ground, generation: Int) -> Bool {
  example.generation == generation
    and ground.get(example.plot) == Piece { work: :placed(example.tile), generation }
    and example.plot.is_beside(example.neighbor_plot)
    and tile_at(ground, example.neighbor_plot) == example.neighbor
}

// Whether the examples have every pairing that the player made in this generation.
pub spec fn is_learned(examples: [Example], ground: Ground, generation: Int) -> Bool {
  every plot, piece in ground {
    every other_plot, other in ground {
      if piece.is_lesson_of(generation)
          and plot.is_beside(other_plot)
          and piece.tile() is some(tile)
          and other.tile() is some(neighbor) {
        is_custom(examples, Pairing(tile, neighbor))
      }
    }
  }
}

fn example_between(ground: Ground, plot: Plot, neighbor_plot: Plot, generation: Int) -> Example? {
  (piece, other) = (try ground.get(plot), try ground.get(neighbor_plot))
  if not piece.is_lesson_of(generation) { return none }

  // Two new tiles would each report the side that they share, so one of them leaves it out.
  if other.is_lesson_of(generation) and (neighbor_plot.r, neighbor_plot.q) < (plot.r, plot.q) {
    return none
  }

  Example { plot, tile: try piece.tile(), neighbor_plot, neighbor: try other.tile(), generation }
}
