// What the player has written on the back of the card.
import json { Json }
import ./customs { Example, fits, is_custom, times_seen }
import ./land { Plot }
import ./pairing { Pairing }
import ./tile { Tile }
import ./town { Generation }

// `generation` is the one that it was written to. Those after it inherit it.
pub data Amendment { change: Change, generation: Generation }

pub type Change = correction(Correction) | strike(Pairing) | restoring(Pairing)

// `replaced` is none where the player filled a green.
pub data Correction { plot: Plot, tile: Tile, replaced: Tile? }

pub Amendment is Json {
  version = 2
  fn upgrade(take old: AmendmentV1) -> Amendment {
    correction = Correction { plot: old.plot, tile: old.tile, replaced: old.replaced }
    Amendment { change: :correction(correction), generation: old.generation }
  }
}

pub Change is Json
pub Correction is Json

// This is how an amendment was saved when it could only be a correction.
data AmendmentV1 { plot: Plot, tile: Tile, replaced: Tile?, generation: Generation }
pub AmendmentV1 is Json

pub fn Amendment.corrects(self, plot: Plot) -> Bool {
  @change is :correction(correction) and correction.plot == plot
}

pub fn Amendment.is_about(self, pairing: Pairing) -> Bool {
  @change is :strike(it) | :restoring(it) and it == pairing
}

// Returns the generation to whom a pairing was last struck, or none if it doesn't stand struck.
pub fn struck_in(amendments: [Amendment], pairing: Pairing) -> Generation? {
  // The builders and the claims about them both go by this, so it's spelled out without the helper.
  claim (result is not none) == any at, amendment in amendments {
    amendment.change == :strike(pairing)
      and every later in at + 1..amendments.size { amendments[later].change != :restoring(pairing) }
  }

  claim if result is some(generation) {
    amendments.last_where(it => it.change == :strike(pairing))?.generation == generation
  }

  last_word = try amendments.last_where(it => it.is_about(pairing))
  if last_word.change is :strike(_) { last_word.generation } else { none }
}

pub fn is_struck(amendments: [Amendment], pairing: Pairing) -> Bool {
  struck_in(amendments, pairing) is not none
}

// Lists the amendments that were on the card when a generation began.
pub fn inherited_by(amendments: [Amendment], generation: Int) -> List<Amendment> {
  amendments.filter(amendment => amendment.generation < generation)
}

// Leaves out the examples of the customs that stand struck.
pub fn unstruck(examples: [Example], amendments: [Amendment]) -> List<Example> {
  // The other customs keep their whole counts, so the odds among them are as they were.
  claim every pairing: Pairing {
    times_seen(result, pairing)
      == if is_struck(amendments, pairing) { 0 } else { times_seen(examples, pairing) }
  }

  claim every pairing: Pairing {
    is_custom(result, pairing)
      == (is_custom(examples, pairing) and not is_struck(amendments, pairing))
  }

  examples.filter(example => not is_struck(amendments, example.pairing()))
}

// Lists the struck pairings that kept a tile off a plot, though it had an example with each of the
// tiles around.
pub fn hindrances(examples: [Example], amendments: [Amendment], around: [Tile]) -> List<Pairing> {
  claim every pairing: Pairing {
    result.has(pairing)
      == (is_struck(amendments, pairing) and any tile: Tile {
        fits(examples, tile, around)
          and any neighbor in around { pairing == Pairing(tile, neighbor) }
      })
  }

  claim result.all_distinct(pairing => pairing)

  tiles = Tile.all.filter(tile => fits(examples, tile, around))
  wanted = tiles.flat_map(tile => around.map(neighbor => Pairing(tile, neighbor)))
  prove every pairing: Pairing {
    wanted.has(pairing) == any tile in tiles {
      any neighbor in around { pairing == Pairing(tile, neighbor) }
    }
  }

  prove every tile: Tile { tiles.has(tile) == fits(examples, tile, around) }

  var struck = List<Pairing>()
  for at, pairing in wanted {
    invariant every it: Pairing {
      struck.has(it) == (wanted[..at].has(it) and is_struck(amendments, it))
    }

    invariant struck.all_distinct(it => it)

    if is_struck(amendments, pairing) and not struck.has(pairing) { struck.push(pairing) }
  }

  struck.sorted_by(pairing => (Int(pairing.first), Int(pairing.second)))
}
