// What's true of every town that a game can reach. Town claims each of these.
import ./amendments { Amendment, inherited_by, is_struck }
import ./customs { Example, is_custom }
import ./ground { Ground }
import ./land { all_plots }
import ./pairing { Pairing }
import ./piece { Piece }
import ./tile { Tile }
import ./town { Generation, last_generation }

// The ground

// Each piece was laid on land that was open at the time, and Grandmother had no builders.
pub spec fn is_on_open_land(ground: Ground, generation: Generation) -> Bool {
  every plot, piece in ground {
    0 <= piece.generation <= min(generation, last_generation)
      and plot.is_open_to(piece.generation)
      and (piece.generation > 0 or piece.is_players())
  }
}

// Each earlier generation finished its district.
pub spec fn has_full_districts(ground: Ground, generation: Generation) -> Bool {
  generation <= 1 or is_filled(ground, generation - 1)
}

spec fn is_filled(ground: Ground, generation: Int) -> Bool {
  every plot in all_plots { ground.has(plot) or not plot.is_open_to(generation) }
}

// Only the children built outside their own district, where Grandmother left plots bare.
pub spec fn builders_kept_to_their_district(ground: Ground) -> Bool {
  every plot, piece in ground {
    piece.is_players() or piece.generation <= 1 or not plot.is_open_to(piece.generation - 1)
  }
}

// The amendments

// Each was written to a generation that has built.
pub spec fn were_written_in_play(amendments: [Amendment], generation: Generation) -> Bool {
  every amendment in amendments { 0 < amendment.generation <= min(generation, last_generation) }
}

pub spec fn are_in_order(amendments: [Amendment]) -> Bool {
  every later, amendment in amendments {
    every earlier in 0..later { amendments[earlier].generation <= amendment.generation }
  }
}

// Each correction changed its plot, and its tile is still there.
pub spec fn corrections_stand(ground: Ground, amendments: [Amendment]) -> Bool {
  every amendment in amendments {
    if amendment.change is :correction(correction) {
      correction.replaced != correction.tile
        and ground.get(correction.plot)
          == Piece { work: :placed(correction.tile), generation: amendment.generation }
    }
  }
}

// Each tile that the player placed after the hamlet has an amendment.
pub spec fn corrections_are_noted(ground: Ground, amendments: [Amendment]) -> Bool {
  every plot, piece in ground {
    if piece.is_players() and piece.generation > 0 {
      any amendment in amendments { amendment.corrects(plot) }
    }
  }
}

pub spec fn no_plot_is_corrected_twice(amendments: [Amendment]) -> Bool {
  every later, amendment in amendments {
    if amendment.change is :correction(correction) {
      every earlier in 0..later { not amendments[earlier].corrects(correction.plot) }
    }
  }
}

// Only what stood unstruck was struck, and only what stood struck was restored.
pub spec fn strikes_and_restorings_alternate(amendments: [Amendment]) -> Bool {
  every at, amendment in amendments {
    match amendment.change {
      :correction(_) => true
      :strike(pairing) => not is_struck(amendments[..at], pairing)
      :restoring(pairing) => is_struck(amendments[..at], pairing)
    }
  }
}

// The examples

// Every example was set by the player in an earlier generation, and the player's tile still stands.
pub spec fn were_set_by_the_player(
  ground: Ground,
  examples: [Example],
  generation: Generation,
) -> Bool {
  every example in examples {
    0 <= example.generation < generation
      and example.plot.is_beside(example.neighbor_plot)
      and ground.get(example.plot)
        == Piece { work: :placed(example.tile), generation: example.generation }
  }
}

pub spec fn hamlet_taught_something(examples: [Example], generation: Generation) -> Bool {
  generation == 0 or any example in examples { example.generation == 0 }
}

// The other half of an example still stands too, unless a later correction replaced it.
pub spec fn neighbors_are_accounted_for(
  ground: Ground,
  examples: [Example],
  amendments: [Amendment],
) -> Bool {
  every example in examples {
    still_stands = ground.get(example.neighbor_plot) is some(piece)
      and piece.tile() == example.neighbor
      and piece.generation <= example.generation
    still_stands or any amendment in amendments {
      amendment.change is :correction(correction)
        and correction.plot == example.neighbor_plot
        and correction.replaced == example.neighbor
        and amendment.generation > example.generation
    }
  }
}

// No one generation counted a side twice.
pub spec fn no_side_is_counted_twice(examples: [Example]) -> Bool {
  every later, example in examples {
    every earlier in 0..later {
      examples[earlier].generation != example.generation
        or not examples[earlier].is_between(example.plot, example.neighbor_plot)
    }
  }
}

// Every pairing that the player has handed on has an example.
pub spec fn no_pairing_is_missed(
  ground: Ground,
  examples: [Example],
  generation: Generation,
) -> Bool {
  every plot, piece in ground {
    if piece.work is :placed(tile) and piece.generation < generation {
      every other_plot, other in ground {
        if plot.is_beside(other_plot)
            and other.generation <= piece.generation
            and other.tile() is some(neighbor) {
          is_custom(examples, Pairing(tile, neighbor))
        }
      }
    }
  }
}

// The builders' greens and tiles

// Wherever the builders left a green, nothing fitted by the card that they inherited.
pub spec fn greens_were_needed(
  ground: Ground,
  examples: [Example],
  amendments: [Amendment],
) -> Bool {
  every _, piece in ground {
    if piece.work is :green(around) {
      nothing_fits(examples, inherited_by(amendments, piece.generation), piece.generation, around)
    }
  }
}

// Whether no tile had an unstruck custom, from before this generation, with each of those around.
// With none around, every custom has to be struck.
pub spec fn nothing_fits(
  examples: [Example],
  amendments: [Amendment],
  generation: Int,
  around: [Tile],
) -> Bool {
  if around.is_empty() {
    return every example in examples {
      example.generation >= generation or is_struck(amendments, example.pairing())
    }
  }

  every tile in Tile.all {
    any neighbor in around {
      pairing = Pairing(tile, neighbor)
      is_struck(amendments, pairing) or every example in examples {
        example.generation >= generation or not example.shows(pairing)
      }
    }
  }
}

// Every tile that the builders laid leads to an earlier example that has a tile of its kind.
pub spec fn tiles_can_be_traced(ground: Ground, examples: [Example]) -> Bool {
  every _, piece in ground {
    if piece.work is :built(idea) {
      examples.has(idea.example)
        and idea.example.has(idea.tile)
        and idea.example.generation < piece.generation
    }
  }
}

// Wherever a builder's tile meets one that was there no later, the pairing has an example.
pub spec fn builders_followed_customs(ground: Ground, examples: [Example]) -> Bool {
  every plot, piece in ground {
    every other_plot, other in ground {
      if plot.is_beside(other_plot)
          and piece.work is :built(idea)
          and other.tile() is some(neighbor) {
        is_custom(examples, Pairing(idea.tile, neighbor))
          or (other.is_players() and other.generation >= piece.generation)
      }
    }
  }
}

// No builder copied an example, or made a pairing, that was struck when their generation began.
pub spec fn builders_obeyed_strikes(ground: Ground, amendments: [Amendment]) -> Bool {
  every plot, piece in ground {
    if piece.work is :built(idea) {
      inherited = inherited_by(amendments, piece.generation)
      not is_struck(inherited, idea.example.pairing()) and every other_plot, other in ground {
        if plot.is_beside(other_plot) and other.tile() is some(neighbor) {
          other.generation > piece.generation
            or other.is_lesson_of(piece.generation)
            or not is_struck(inherited, Pairing(idea.tile, neighbor))
        }
      }
    }
  }
}
