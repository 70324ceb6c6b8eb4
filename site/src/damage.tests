// Saves that no game could have made.
import json { Json }
import ./rules/amendments { Amendment }
import ./rules/customs { Example }
import ./rules/ground { Ground }
import ./rules/helpers { corrected, fill_bare_plots, nether_end, two_lanes }
import ./rules/land { Plot, all_plots }
import ./rules/pairing { Pairing }
import ./rules/piece { Piece }
import ./rules/town { Generation, Town }

// This is a town as it's saved, with no claims, so that a test can spoil it.
data Save { ground: Ground, examples: List<Example>, amendments: List<Amendment>, generation: Int }
Save is Json { is_saved = true }

fn read_back(save: Save) -> Town? { json.try_decode<Town>(json.encode(save)) }

// The children copy Grandmother's two lanes everywhere, and she corrects two of theirs. Then the
// grandchildren lay one piece.
fn sound_save() -> Save {
  var town = two_lanes()
  town.correct(Plot(5, 0), :pond)
  town.correct(Plot(-2, 0), :well)
  town.hand_on()
  town.build(Plot(1, 3), 0)
  Save { ground: town.ground, examples: town.examples, amendments: town.amendments, generation: 2 }
}

test "an empty save is a town only before it's handed on" {
  generation = each(0..=8)
  town = read_back(Save { ground: Map(), examples: [], amendments: [], generation })
  expect (town is not none) == (generation == 0)
}

type Damage =
  | generation_skipped
  | hole_in_old_district
  | piece_from_the_future
  | piece_before_its_land
  | builder_in_an_old_district
  | builder_before_its_example
  | grandmothers_green
  | needless_green
  | green_among_nothing
  | amendment_off_the_land
  | amendment_of_another_tile
  | amendment_that_changed_nothing
  | amendment_of_grandmothers_tile
  | amendment_lost
  | amendment_repeated
  | amendments_out_of_order
  | strike_in_the_hamlet
  | strike_from_the_future
  | strike_repeated
  | restoring_of_nothing
  | strike_ignored
  | green_for_a_strike_that_was_restored
  | example_lost
  | example_repeated
  | example_with_another_neighbor
  | example_before_its_neighbor

fn wells_struck(generation: Generation) -> Amendment {
  Amendment { change: :strike(Pairing(:lane, :well)), generation }
}

fn spoil(edit save: Save, damage: Damage) {
  match damage {
    :generation_skipped => save.generation = 3
    :hole_in_old_district => _ = save.ground.swap_remove(Plot(10, -6))
    :piece_from_the_future => save.ground[Plot(1, 3)].generation = 3
    :piece_before_its_land => save.ground[Plot(1, 3)].generation = 1
    :builder_in_an_old_district => save.ground[Plot(10, -6)].generation = 2
    :builder_before_its_example => if edit save.ground[Plot(10, -6)].work is :built(idea) {
      idea.example = copy save.examples[1]
    }
    :grandmothers_green => save.ground[Plot(0, 3)] = Piece { work: :green([:pond]), generation: 0 }
    :needless_green => save.ground[Plot(10, -6)].work = :green([:lane])
    :green_among_nothing => save.ground[Plot(10, -6)].work = :green([])
    :amendment_off_the_land =>
      save.amendments.push(corrected(Plot(2147483647, 2147483647), :pond, :lane, 1))
    :amendment_of_another_tile => save.amendments[0] = corrected(Plot(5, 0), :field, :lane, 1)
    :amendment_that_changed_nothing => save.amendments[0] = corrected(Plot(5, 0), :pond, :pond, 1)
    :amendment_of_grandmothers_tile =>
      save.amendments.insert(0, corrected(Plot(0, 0), :lane, none, 0))
    :amendment_lost => _ = save.amendments.pop()
    :amendment_repeated => save.amendments.push(copy save.amendments[0])
    :amendments_out_of_order => {
      for plot in all_plots.filter(it => it.district() == 2) {
        save.ground[plot] = copy save.ground[Plot(1, 3)]
      }

      save.amendments.insert(0, wells_struck(2))
    }
    :strike_in_the_hamlet => save.amendments.insert(0, wells_struck(0))
    :strike_from_the_future => save.amendments.push(wells_struck(3))
    :strike_repeated => save.amendments += [wells_struck(1), wells_struck(1)]
    :restoring_of_nothing =>
      save.amendments.push(Amendment { change: :restoring(Pairing(:lane, :well)), generation: 1 })
    :strike_ignored =>
      save.amendments.push(Amendment { change: :strike(Pairing(:lane, :lane)), generation: 1 })
    :green_for_a_strike_that_was_restored => {
      lanes = Pairing(:lane, :lane)
      for pairing in [lanes, Pairing(:lane, :pond), Pairing(:lane, :well)] {
        save.amendments.push(Amendment { change: :strike(pairing), generation: 1 })
      }

      save.ground[Plot(1, 3)].work = :green([:lane])
      expect read_back(save) is not none
      save.amendments.push(Amendment { change: :restoring(lanes), generation: 1 })
    }
    :example_lost => save.examples.retain(example => example.tile != :well)
    :example_repeated => save.examples.push(copy save.examples[0])
    :example_with_another_neighbor => save.examples[2].neighbor = :field
    :example_before_its_neighbor => save.examples[0].neighbor_plot = Plot(0, 1)
  }
}

test "a sound save is read, and each kind of damage is refused" {
  var save = sound_save()
  expect read_back(save) is not none
  spoil(edit save, each(Damage.all))
  expect read_back(save) is none
}

test "a town that's partway through a try is read, though its builders have an amendment" {
  var town = read_back(sound_save()) else panic("the save is sound")
  fill_bare_plots(edit town)
  each(town.correct(Plot(1, 3), :pond), town.strike(Pairing(:lane, :well)))
  town.try_again()
  town.build(nether_end, 0)
  expect town.is_building() and json.try_decode<Town>(json.encode(town)) == town
}
