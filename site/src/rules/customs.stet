// What the builders learn from examples, and how they choose a tile by it.
import json { Json }
import ./land { Plot }
import ./pairing { Pairing }
import ./tile { Tile }

// One of the player's tiles, and a tile that stood beside it when the builders studied it.
pub data Example { plot: Plot, tile: Tile, neighbor_plot: Plot, neighbor: Tile, generation: Int }
pub Example is Json

// A pairing has no direction, so a lane beside a cottage is also a cottage beside a lane.
pub fn Example.shows(self, pairing: Pairing) -> Bool {
  (@tile == pairing.first and @neighbor == pairing.second)
    or (@tile == pairing.second and @neighbor == pairing.first)
}

pub fn Example.pairing(self) -> Pairing { Pairing(@tile, @neighbor) }

pub fn Example.has(self, tile: Tile) -> Bool { @tile == tile or @neighbor == tile }

pub fn Example.plots(self) -> List<Plot> { [@plot, @neighbor_plot] }

pub fn Example.is_between(self, a: Plot, b: Plot) -> Bool {
  (@plot == a and @neighbor_plot == b) or (@plot == b and @neighbor_plot == a)
}

pub fn Example.has_on(self, plot: Plot, tile: Tile) -> Bool {
  (@plot == plot and @tile == tile) or (@neighbor_plot == plot and @neighbor == tile)
}

// Whether the tile that the player placed on this plot, in this generation, helped to set it.
pub fn Example.is_lesson_of(self, plot: Plot, generation: Int) -> Bool {
  @generation == generation and (@plot == plot or @neighbor_plot == plot)
}

pub fn times_seen(examples: [Example], pairing: Pairing) -> Int {
  // The card's claims and the hat's both count by this, so it's spelled out without `shows`.
  spec a = pairing.first
  spec b = pairing.second
  claim result
    == examples.count(it => (it.tile, it.neighbor) == (a, b) or (it.neighbor, it.tile) == (a, b))

  examples.count(example => example.shows(pairing))
}

pub fn is_custom(examples: [Example], pairing: Pairing) -> Bool {
  examples.any(example => example.shows(pairing))
}

// A tile fits if the builders know of it, and have seen it beside each of the tiles around.
pub fn fits(examples: [Example], tile: Tile, around: [Tile]) -> Bool {
  // This is spelled out without the helpers, so that a slip in one of them can't hide.
  claim if not around.is_empty() {
    result == every neighbor in around {
      any example in examples {
        (example.tile, example.neighbor) == (tile, neighbor)
          or (example.neighbor, example.tile) == (tile, neighbor)
      }
    }
  }

  examples.any(example => example.has(tile))
    and around.all(neighbor => is_custom(examples, Pairing(tile, neighbor)))
}

// A tile that a builder might lay, and the example that suggested it.
pub data Idea { tile: Tile, example: Example }
pub Idea is Json

// The builders draw their next tile from a hat. Each neighbor of the plot puts in an idea for every
// example that shows a tile beside its kind, as long as that tile suits the other neighbors too.
pub fn fill_hat(examples: [Example], around: [Tile]) -> List<Idea> {
  claim every idea in result { is_sound(idea, examples, around) }
  claim if result.is_empty() {
    every tile: Tile { not fits(examples, tile, around) }
  }

  // So a tile's chance is in proportion to how often its pairings have been seen.
  claim every tile: Tile {
    result.count(idea => idea.tile == tile) == share(examples, tile, around)
  }

  var hat = List<Idea>()
  for at, tile in Tile.all {
    invariant every kind: Tile {
      hat.count(idea => idea.tile == kind)
        == if Int(kind) < at { share(examples, kind, around) } else { 0 }
    }

    hat += ideas_for(examples, tile, around)
  }

  prove every tile: Tile {
    if fits(examples, tile, around) { share(examples, tile, around) > 0 }
  } by {
    fitting_tile_has_share(examples, tile, around)
  }

  hat
}

// A tile never has the worse chance if it has been seen at least as often beside every neighbor,
// and has the better one if it has also been seen more often beside one of them.
pub proof fn commoner_is_favored(examples: [Example], around: [Tile], common: Tile, rare: Tile) {
  require every neighbor in around {
    rare_times = times_seen(examples, Pairing(rare, neighbor))
    times_seen(examples, Pairing(common, neighbor)) >= rare_times > 0
  }

  require any neighbor in around {
    times_seen(examples, Pairing(common, neighbor)) > times_seen(examples, Pairing(rare, neighbor))
  }

  claim if fill_hat(examples, around) returns hat {
    hat.count(idea => idea.tile == common) > hat.count(idea => idea.tile == rare) > 0
  }
}

proof fn fitting_tile_has_share(examples: [Example], tile: Tile, around: [Tile]) {
  claim if fits(examples, tile, around) { share(examples, tile, around) > 0 }

  if not fits(examples, tile, around) { return }
  example = examples.first_where(it => it.has(tile)) else return

  // One prompt that has been seen beside the tile is enough to make the sum positive.
  prompt = around.first() else (if example.tile == tile { example.neighbor } else { example.tile })
  prove prompts(around).has(prompt) and times_seen(examples, Pairing(tile, prompt)) > 0
}

pub spec fn is_sound(idea: Idea, examples: [Example], around: [Tile]) -> Bool {
  fits(examples, idea.tile, around)
    and examples.has(idea.example)
    and prompts(around).any(prompt => idea.example.shows(Pairing(idea.tile, prompt)))
}

spec fn share(examples: [Example], tile: Tile, around: [Tile]) -> Int {
  if around.any(neighbor => times_seen(examples, Pairing(tile, neighbor)) == 0) { return 0 }
  prompts(around).sum(prompt => times_seen(examples, Pairing(tile, prompt)))
}

// With nothing standing beside a plot, any example may come to mind.
fn prompts(around: [Tile]) -> List<Tile> {
  if around.is_empty() { Tile.all } else { around }
}

fn ideas_for(examples: [Example], tile: Tile, around: [Tile]) -> List<Idea> {
  claim result.size == share(examples, tile, around)
  claim every idea in result { idea.tile == tile and is_sound(idea, examples, around) }

  var ideas = List<Idea>()
  if not fits(examples, tile, around) { return ideas }
  for prompt in prompts(around) {
    pairing = Pairing(tile, prompt)
    sources = examples.filter(example => example.shows(pairing))
    ideas += sources.map(example => Idea { tile, example })
  }

  ideas
}
