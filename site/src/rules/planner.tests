import json
import random { Rng }
import ./customs { times_seen }
import ./ground { tile_at }
import ./helpers { grown }
import ./land { plots_within }
import ./pairing { Pairing }
import ./sketch { Sketch, hamlet_from }
import ./tile { Tile }

test "six generations fill the land, and need help now and then" {
  start = each(Sketch.mill_pond, Sketch.high_street, Sketch.cider_farm)
  town = grown(hamlet_from(start.plan), 1)
  expect town.ground.size == 259
  expect 0 < town.ground.count((_, piece) => piece.is_green()) < 40
}

// This model shares no code with the rules. It keeps its own tally of the sides that it was shown,
// and its own list of what's struck, both ways round.
type Model {
  tiles: Map<Plot, Tile> = Map(),
  tally: Map<(Tile, Tile), Int> = Map(),
  struck: Set<(Tile, Tile)> = Set(),
}

fn Model.around(self, plot: Plot) -> List<(Plot, Tile)> {
  [(1, 0), (-1, 0), (0, 1), (0, -1), (1, -1), (-1, 1)].filter_map(((across, down)) => {
    other = Plot(plot.q + across, plot.r + down)
    some((other, try @tiles.get(other)))
  })
}

fn Model.learn(edit self, plots: [Plot]) {
  for at, plot in plots {
    tile = @tiles.get(plot) else panic("the plot is bare")
    for (other, neighbor) in @around(plot) {
      if plots[..at].has(plot) or plots[..at].has(other) { continue }
      @tally.get_or_insert((tile, neighbor), 0) += 1
      if tile != neighbor { @tally.get_or_insert((neighbor, tile), 0) += 1 }
    }
  }
}

fn Model.follows(self, a: Tile, b: Tile) -> Bool { @tally.has((a, b)) and not @struck.has((a, b)) }

fn Model.allows(self, plot: Plot, tile: Tile) -> Bool {
  Tile.all.any(other => @follows(tile, other))
    and @around(plot).all(((_, neighbor)) => @follows(tile, neighbor))
}

// Has the district built, and checks each piece. Returns the plots that were built on.
fn watch_builders(edit town: Town, edit model: Model, edit luck: Rng) -> List<Plot> {
  var laid = List<Plot>()
  while next_plot(town, luck.below(1000)) is some(plot) {
    town.build(plot, luck.below(1000))
    laid.push(plot)
    if tile_at(town.ground, plot) is some(tile) {
      expect model.allows(plot, tile) and not model.tiles.has(plot)
      expect town.ground[plot].work is :built(idea)
        and model.follows(idea.example.tile, idea.example.neighbor)
      model.tiles[plot] = tile
    } else {
      expect not Tile.all.any(tile => model.allows(plot, tile))
    }
  }

  laid
}

test "whatever the player does, the builders agree with a plain model" (
  hamlet: List<(u8, Tile)>,
  corrections: List<(u8, Tile)>,
  second_thoughts: List<u8>,
  tries_again: (Bool, Bool, Bool),
  seed: Int,
) {
  var town = Town(), model = Model {}, taught = List<Plot>(), luck = random.new(seed)
  for (at, tile) in [(u8(17), Tile.cottage), (u8(18), Tile.lane)] + hamlet {
    plot = plots_within(3)[at % 37]
    town.lay_out(plot, tile)
    model.tiles[plot] = tile
    taught.push(plot)
  }

  model.learn(replace(edit taught, []))
  for round in 1..=3 {
    town.hand_on()
    for a in Tile.all {
      for b in Tile.all {
        expect times_seen(town.examples, Pairing(a, b)) == (model.tally.get((a, b)) else 0)
      }
    }

    laid = watch_builders(edit town, edit model, edit luck)
    for (at, tile) in corrections {
      plot = town.ground.keys()[at % town.ground.size]
      if town.objection(plot, tile) is not none { continue }
      town.correct(plot, tile)
      model.tiles[plot] = tile
      taught.push(plot)
    }

    // The card already has the new tiles' lines, but these builders go by the one that they got.
    var inherited = copy model
    var card = copy model
    card.learn(taught)
    lines = card.tally.keys()
    for at in second_thoughts {
      (a, b) = lines[(Int(at) * round) % lines.size]
      if model.struck.has((a, b)) {
        town.restore(Pairing(a, b))
        for way in [(a, b), (b, a)] { _ = model.struck.swap_remove(way) }
      } else {
        town.strike(Pairing(a, b))
        for way in [(a, b), (b, a)] { _ = model.struck.add(way) }
      }
    }

    if [tries_again.0, tries_again.1, tries_again.2][round - 1] {
      town.try_again()
      cleared = laid.filter(plot => not taught.has(plot))
      expect town.bare_plots().size == cleared.size
      expect json.try_decode<Town>(json.encode(town)) == town
      inherited.tiles.retain((plot, _) => not cleared.has(plot))
      _ = watch_builders(edit town, edit inherited, edit luck)
      model.tiles = inherited.tiles
    }

    model.learn(replace(edit taught, []))
    expect town.ground.all((plot, piece) => piece.tile() == model.tiles.get(plot))

    // However the game has gone, its save isn't taken for a damaged one.
    expect json.try_decode<Town>(json.encode(town)) == town
  }
}
