// The town, and every way in which it can change.
import json { Json }
import ./amendments { Amendment, Change, Correction, inherited_by, is_struck, unstruck }
import ./customs { Example, fill_hat, fits, is_custom, is_sound }
import ./ground { Ground, is_learned, study, tile_at, tiles_around }
import ./land { Plot, all_plots }
import ./pairing { Pairing }
import ./piece { Piece, Work }
import ./soundness { nothing_fits }
import ./tile { Tile }

pub const last_generation = 6

// The generation after the last builds nothing, and only admires the town.
pub type Generation = Int where 0 <= it <= last_generation + 1

pub type Refusal =
  | not_our_land
  | nothing_to_study
  | occupied
  | players_tile
  | already_so
  | still_building
  | finished
  | not_handed_on
  | not_on_the_card
  | not_struck
  | already_struck

// soundness.stet spells out the claims on the town's parts. A save is tested against them as it's
// read, in order. The ground has at most 259 plots, which limits the examples and the corrections
// too, but nothing limits the strikes and restorings.
pub type Town {
  pub readonly ground: Ground = Map(),
  pub readonly examples: List<Example> = [],
  pub readonly amendments: List<Amendment> = [],
  pub readonly generation: Generation = 0,
}
  // These are about the ground.
  claim soundness.is_on_open_land(@ground, @generation)
  claim soundness.has_full_districts(@ground, @generation)
  claim soundness.builders_kept_to_their_district(@ground)

  // These are about the amendments.
  claim soundness.were_written_in_play(@amendments, @generation)
  // allow(slow-guard): It compares two numbers, and each amendment takes a click.
  claim soundness.are_in_order(@amendments)
  claim soundness.corrections_stand(@ground, @amendments)
  // allow(slow-guard): It searches the amendments once for each plot.
  claim soundness.corrections_are_noted(@ground, @amendments)
  // allow(slow-guard): It searches the amendments once for each correction.
  claim soundness.no_plot_is_corrected_twice(@amendments)
  // allow(slow-guard): Each search stops at the last amendment about that pairing.
  claim soundness.strikes_and_restorings_alternate(@amendments)

  // These are about the examples.
  claim soundness.were_set_by_the_player(@ground, @examples, @generation)
  claim soundness.hamlet_taught_something(@examples, @generation)
  // allow(slow-guard): It searches the amendments once for each example.
  claim soundness.neighbors_are_accounted_for(@ground, @examples, @amendments)
  // allow(slow-guard): It only searches the examples.
  claim soundness.no_side_is_counted_twice(@examples)
  // allow(slow-guard): It only searches the ground and the examples.
  claim soundness.no_pairing_is_missed(@ground, @examples, @generation)

  // These are about the builders' greens and tiles.
  // allow(slow-guard): For each green, it searches the amendments once for each pairing it tries.
  claim soundness.greens_were_needed(@ground, @examples, @amendments)
  // allow(slow-guard): It only searches the ground and the examples.
  claim soundness.tiles_can_be_traced(@ground, @examples)
  // allow(slow-guard): It only searches the ground and the examples.
  claim soundness.builders_followed_customs(@ground, @examples)
  // allow(slow-guard): For each tile, it searches the amendments at most eight times.
  claim soundness.builders_obeyed_strikes(@ground, @amendments)

  // No change loses a tile of the player's, an example or an amendment.
  claim every pub method { carries_on(self, old self) }
  // Nothing changes the card that a generation goes by, so it's the same for each of their tries.
  claim every pub method {
    if @generation == old @generation {
      @examples == old @examples
        and inherited_by(@amendments, @generation) == inherited_by(old @amendments, @generation)
    }
  }

pub Town is Json { is_saved = true }

// Whether a town still has all the player's tiles, examples and amendments from an earlier one.
// Only a hamlet that hasn't been handed on is free to change.
pub spec fn carries_on(town: Town, earlier: Town) -> Bool {
  if town.generation == 0 { return earlier.generation == 0 }
  town.generation >= earlier.generation
    and town.examples.starts_with(earlier.examples)
    and town.amendments.starts_with(earlier.amendments)
    and every plot, piece in earlier.ground {
      if piece.work is :placed(_) { town.ground.get(plot) == piece }
    }
}

pub fn Town.new() -> Town { Town {} }

pub fn Town.is_founding(self) -> Bool { @generation == 0 }

pub fn Town.is_finished(self) -> Bool { @generation > last_generation }

// Lists the plots that this generation has yet to build on. The first builders also fill in
// whatever Grandmother left bare.
pub fn Town.bare_plots(self) -> List<Plot> {
  claim every plot: Plot {
    result.has(plot) == (plot.is_open_to(@generation) and not @ground.has(plot))
  } by {
    land.all_plots_are_listed(plot)
  }

  all_plots.filter(plot => not @ground.has(plot) and plot.is_open_to(@generation))
}

pub fn Town.is_building(self) -> Bool {
  not @is_founding() and not @is_finished() and not @bare_plots().is_empty()
}

// Puts a tile in the hamlet, or clears the plot if `tile` is none. Until the hamlet is handed on,
// the player may rearrange it freely.
pub fn Town.lay_out(edit self, plot: Plot, tile: Tile?) {
  claim succeeds == (old @generation == 0 and plot.is_open_to(0))
  claim if fails { identical(self, old self) } else { tile_at(@ground, plot) == tile }
  claim every other: Plot {
    other == plot or @ground.get(other) == (old @ground).get(other)
  }

  if not (@is_founding() and plot.is_open_to(0)) { fail Refusal.not_our_land }
  if tile is some(chosen) {
    @ground[plot] = Piece { work: :placed(chosen), generation: 0 }
  } else {
    _ = @ground.swap_remove(plot)
  }
}

// Has the builders lay one piece. `luck` decides which idea they draw from the hat.
pub fn Town.build(edit self, plot: Plot, luck: Size) {
  spec around = tiles_around(old @ground, plot)
  spec inherited = inherited_by(old @amendments, old @generation)
  spec heeded = unstruck(old @examples, inherited)
  spec hat = fill_hat(heeded, around)
  claim succeeds
    == (1 <= old @generation <= last_generation
      and plot.is_open_to(old @generation)
      and not (old @ground).has(plot))
  claim if fails { identical(self, old self) } else { @ground.has(plot) }
  claim if succeeds { @ground.size == old @ground.size + 1 }

  // Builders change nothing that already stands, and don't learn from their own work.
  claim every other, piece in old @ground { @ground.get(other) == piece }
  claim every other, _ in @ground { other == plot or (old @ground).has(other) }
  claim identical(self, Town { ..old self, ground: @ground })

  // They leave a green exactly when nothing fits by the unstruck customs.
  claim if succeeds and @ground.get(plot) is some(piece) {
    match piece.work {
      :built(idea) => is_sound(idea, heeded, around) and idea == hat[luck % hat.size]
      :green(seen) => seen == around and every tile: Tile { not fits(heeded, tile, around) }
      :placed(_) => false
    }
  }

  // What they were told never to do isn't done, whatever was in the hat.
  claim if succeeds and @ground.get(plot)?.work is some(:built(idea)) {
    not is_struck(inherited, idea.example.pairing())
      and every neighbor in around { not is_struck(inherited, Pairing(idea.tile, neighbor)) }
  }

  if @is_finished() { fail Refusal.finished }
  if @is_founding() or not plot.is_open_to(@generation) { fail Refusal.not_our_land }
  if @ground.has(plot) { fail Refusal.occupied }

  // If they're trying again, the card may have amendments that wait for the next generation.
  in_force = inherited_by(@amendments, @generation)
  work = choose_work(@examples, in_force, tiles_around(@ground, plot), luck)
  proof is_in_own_district(self, plot)
  proof suits_both_ways(self, plot, work)
  @ground[plot] = Piece { work, generation: @generation }
}

fn choose_work(examples: [Example], amendments: [Amendment], around: [Tile], luck: Size) -> Work {
  claim if result is :built(idea) {
    examples.has(idea.example) and not is_struck(amendments, idea.example.pairing())
  }

  claim if result is :built(idea) {
    every neighbor in around {
      is_custom(examples, Pairing(idea.tile, neighbor))
        and not is_struck(amendments, Pairing(idea.tile, neighbor))
    }
  }

  claim if result is :green(seen) {
    every generation: Int { nothing_fits(examples, amendments, generation, seen) }
  }

  heeded = unstruck(examples, amendments)
  hat = fill_hat(heeded, around)
  if not hat.is_empty() { return :built(hat[luck % hat.size]) }

  prove around.is_empty() or every tile: Tile {
    any neighbor in around { not is_custom(heeded, Pairing(tile, neighbor)) }
  }

  :green(around)
}

// This is "whenever you may correct": a generation has built its district, and hasn't handed the
// town on. Corrections, strikes, restorings and tries all wait for it.
spec fn is_players_turn(town: Town) -> Bool {
  not (town.is_founding() or town.is_building() or town.is_finished())
}

// Says why it isn't the player's turn, or none if it is.
fn Town.objection_to_stepping_in(self) -> Refusal? {
  if @is_founding() { return :not_handed_on }
  if @is_finished() { return :finished }
  if @is_building() { :still_building } else { none }
}

// Says why the player can't put this tile in place of what's on the plot, or none if they can.
pub fn Town.objection(self, plot: Plot, tile: Tile) -> Refusal? {
  // Each plot of the hamlet is bare or the player's, so there the plot itself gives the reason.
  if not @is_founding() and @objection_to_stepping_in() is some(refusal) { return refusal }
  piece = @ground.get(plot) else return :not_our_land
  if piece.is_players() { return :players_tile }
  if piece.tile() == tile { :already_so } else { none }
}

// Replaces a piece of the builders' work with the player's tile, which then stays for good.
pub fn Town.correct(edit self, plot: Plot, tile: Tile) {
  spec before = (old @ground).get(plot)
  spec noted = Correction { plot, tile, replaced: tile_at(old @ground, plot) }
  spec is_replaceable = before is some(piece) and not piece.is_players() and piece.tile() != tile
  claim succeeds == (is_players_turn(old self) and is_replaceable)
  claim if fails { identical(self, old self) }
  claim if succeeds {
    @ground.get(plot) == Piece { work: :placed(tile), generation: @generation }
      and @amendments
        == old @amendments + [Amendment { change: :correction(noted), generation: @generation }]
  }

  claim every other: Plot {
    other == plot or @ground.get(other) == (old @ground).get(other)
  }

  claim @examples == old @examples and @generation == old @generation
  claim never panics

  if @objection(plot, tile) is some(refusal) { fail refusal }
  correction = Correction { plot, tile, replaced: tile_at(@ground, plot) }
  @amendments.push(Amendment { change: :correction(correction), generation: @generation })
  @ground[plot] = Piece { work: :placed(tile), generation: @generation }
}

// Strikes a line from the card, so that later generations don't follow it.
pub fn Town.strike(edit self, pairing: Pairing) {
  spec is_listed = is_custom(old @examples, pairing) or is_custom(old @new_examples(), pairing)
  claim succeeds
    == (is_players_turn(old self) and is_listed and not is_struck(old @amendments, pairing))
  claim if fails { identical(self, old self) } else { only_adds(self, old self, :strike(pairing)) }
  claim if succeeds { is_struck(@amendments, pairing) }
  claim every other: Pairing {
    other == pairing or is_struck(@amendments, other) == is_struck(old @amendments, other)
  }

  claim never panics

  if @objection_to_stepping_in() is some(refusal) { fail refusal }
  if is_struck(@amendments, pairing) { fail Refusal.already_struck }
  if not (is_custom(@examples, pairing) or is_custom(@new_examples(), pairing)) {
    fail Refusal.not_on_the_card
  }

  @amendments.push(Amendment { change: :strike(pairing), generation: @generation })
}

// Takes back a strike, by a further amendment.
pub fn Town.restore(edit self, pairing: Pairing) {
  claim succeeds == (is_players_turn(old self) and is_struck(old @amendments, pairing))
  claim if fails {
    identical(self, old self)
  } else {
    only_adds(self, old self, :restoring(pairing))
  }

  claim if succeeds { not is_struck(@amendments, pairing) }
  claim every other: Pairing {
    other == pairing or is_struck(@amendments, other) == is_struck(old @amendments, other)
  }

  claim never panics

  if @objection_to_stepping_in() is some(refusal) { fail refusal }
  if not is_struck(@amendments, pairing) { fail Refusal.not_struck }
  @amendments.push(Amendment { change: :restoring(pairing), generation: @generation })
}

// Clears all that this generation's builders have laid, so that they lay it out afresh.
pub fn Town.try_again(edit self) {
  claim succeeds == is_players_turn(old self)
  claim if fails { identical(self, old self) }
  claim identical(self, Town { ..old self, ground: @ground })
  claim if succeeds {
    every _, piece in @ground { piece.generation < @generation or piece.work is :placed(_) }
  }

  // Nothing that an earlier generation built is lost, nor any tile of the player's.
  claim every plot, piece in old @ground {
    if piece.generation < @generation or piece.work is :placed(_) { @ground.get(plot) == piece }
  }

  claim every plot, piece in @ground { (old @ground).get(plot) == piece }
  claim never panics

  if @objection_to_stepping_in() is some(refusal) { fail refusal }

  // The planner starts from the last pieces laid, so the rest have to keep their order.
  generation = @generation
  @ground.retain((_, piece) => piece.is_players() or piece.generation != generation)
}

// Whether a town has one more amendment than an earlier one, and is otherwise just the same.
spec fn only_adds(town: Town, earlier: Town, change: Change) -> Bool {
  identical(town.ground, earlier.ground)
    and town.examples == earlier.examples
    and town.generation == earlier.generation
    and town.amendments == earlier.amendments + [Amendment { change, generation: town.generation }]
}

// Lists the examples that the player has set in this generation, which the next will inherit.
pub fn Town.new_examples(self) -> List<Example> { study(@ground, @generation) }

// Lists the examples that the card tallies. The builders go only by `examples`, but the card also
// has those that the next generation is about to inherit.
pub fn Town.card_examples(self) -> List<Example> {
  claim never panics

  @examples + @new_examples()
}

// Passes the town to the next generation. They study the player's new tiles as those stand now, so
// a pairing that only lasted from one correction to the next teaches nothing.
pub fn Town.hand_on(edit self) {
  spec has_nothing_to_teach = old @is_founding() and old @new_examples().is_empty()
  claim fails == (old @is_finished() or old @is_building() or has_nothing_to_teach)
  claim if succeeds { is_learned(@examples, @ground, old @generation) }
  claim identical(@ground, old @ground)
  claim never panics
  claim if fails {
    identical(self, old self)
  } else {
    @generation == old @generation + 1 and @examples == old @examples + old @new_examples()
  }

  if @is_finished() { fail Refusal.finished }
  if @is_building() { fail Refusal.still_building }
  lessons = @new_examples()
  if @is_founding() and lessons.is_empty() { fail Refusal.nothing_to_study }
  @examples += lessons
  @generation += 1
}

// The rest of this file is the proof that Town.build keeps the claims on Town.

// The earlier districts are full, so a bare plot is in the builders' own.
proof fn is_in_own_district(town: Town, plot: Plot) {
  require not town.ground.has(plot)

  claim town.generation <= 1 or not plot.is_open_to(town.generation - 1)

  land.all_plots_are_listed(plot)
}

// The claims look at each side from both of its plots, so this says that a new tile suits its
// neighbors both ways round.
proof fn suits_both_ways(town: Town, plot: Plot, work: Work) {
  spec inherited = inherited_by(town.amendments, town.generation)

  require if work is :built(idea) {
    every neighbor in tiles_around(town.ground, plot) {
      is_allowed(town.examples, inherited, Pairing(idea.tile, neighbor))
    }
  }

  claim if work is :built(idea) {
    every other_plot, other in town.ground {
      if other_plot.is_beside(plot) and other.tile() is some(neighbor) {
        is_allowed(town.examples, inherited, Pairing(idea.tile, neighbor))
          and is_allowed(town.examples, inherited, Pairing(neighbor, idea.tile))
      }
    }
  }
}

spec fn is_allowed(examples: [Example], amendments: [Amendment], pairing: Pairing) -> Bool {
  is_custom(examples, pairing) and not is_struck(amendments, pairing)
}
