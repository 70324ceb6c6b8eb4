import json
import ./customs { times_seen }
import ./helpers {
  corrected, fill_bare_plots, grown, hand_down, mill_pond, morningside, nether_end, rebuild,
  two_lanes,
}
import ./amendments { struck_in }

// A cottage has two lanes to its south, which also touch each other, and a garden to its north.
fn small_hamlet() -> Town {
  var town = Town()
  town.lay_out(Plot(0, 0), :cottage)
  town.lay_out(Plot(0, 1), :lane)
  town.lay_out(Plot(-1, 1), :lane)
  town.lay_out(Plot(0, -1), :garden)
  town
}

test "the children count each shared side once" {
  var town = small_hamlet()
  town.hand_on()
  expect town.examples.size == 4
  expect times_seen(town.examples, Pairing(:cottage, :lane)) == 2
  expect times_seen(town.examples, Pairing(:lane, :lane)) == 1
  expect times_seen(town.examples, Pairing(:cottage, :garden)) == 1
}

test "a tile that was replaced or cleared teaches nothing" {
  var town = small_hamlet()
  town.lay_out(Plot(0, -1), :pond)
  town.lay_out(Plot(0, 1), none)
  town.hand_on()
  expect town.examples.size == 2
  expect is_custom(town.examples, Pairing(:cottage, :pond))
    and is_custom(town.examples, Pairing(:cottage, :lane))
}

test "a hamlet can't be handed on until two tiles touch" {
  var town = Town()
  expect town.hand_on() fails Refusal.nothing_to_study
  town.lay_out(Plot(0, 0), :cottage)
  town.lay_out(Plot(2, 0), :cottage)
  expect town.hand_on() fails Refusal.nothing_to_study
}

test "Grandmother builds only in her own district" {
  var town = Town()
  expect town.lay_out(Plot(4, 0), :cottage) fails Refusal.not_our_land
}

test "between the garden and the cottage, nothing that the children know will fit" {
  var town = small_hamlet()
  town.hand_on()
  town.build(Plot(1, -1), 0)
  expect town.ground.get(Plot(1, -1))?.work == :green([:cottage, :garden])
}

test "beside a lane, they build two cottages for each lane, and remember why" {
  var town = small_hamlet()
  town.hand_on()
  luck = each(0..3)
  town.build(Plot(0, 2), luck)
  some(:built(idea)) = town.ground.get(Plot(0, 2))?.work else panic("nothing was built")
  expect idea.tile == [Tile.cottage, Tile.cottage, Tile.lane][luck]
  expect idea.example.shows(Pairing(idea.tile, :lane))
}

test "a green doesn't limit what is built beside it" {
  var town = small_hamlet()
  town.hand_on()
  town.build(Plot(1, -1), 0)
  town.build(Plot(2, -1), 0)
  expect tile_at(town.ground, Plot(2, -1)) == :cottage
}

test "builders keep off the player's tiles and later districts, and finish before they hand on" {
  var town = small_hamlet()
  town.hand_on()
  expect town.build(Plot(0, 0), 0) fails Refusal.occupied
  expect town.build(nether_end, 0) fails Refusal.not_our_land
  expect town.hand_on() fails Refusal.still_building
}

// The first district is built, and has a green between the cottage and the garden.
fn first_district() -> Town {
  var town = small_hamlet()
  town.hand_on()
  town.build(Plot(1, -1), 0)
  fill_bare_plots(edit town)
  town
}

test "a correction is noted at once, and the next generation inherits it" {
  var town = first_district()
  town.correct(Plot(1, -1), :well)
  expect town.amendments == [corrected(Plot(1, -1), :well, none, 1)]
  expect not is_custom(town.examples, Pairing(:well, :garden))
  town.hand_on()
  expect is_custom(town.examples, Pairing(:well, :garden))
    and is_custom(town.examples, Pairing(:well, :cottage))
}

test "not even the player can change a tile of their own once the hamlet is handed on" {
  var town = first_district()
  town.correct(Plot(1, -1), :well)
  expect town.correct(Plot(1, -1), :pond) fails Refusal.players_tile
  expect town.correct(Plot(0, 0), :pond) fails Refusal.players_tile
  expect town.lay_out(Plot(0, 0), none) fails Refusal.not_our_land
}

test "a correction is refused in the hamlet for what's on the plot, and in a finished town" {
  var town = small_hamlet()
  expect town.correct(Plot(0, 0), :pond) fails Refusal.players_tile
  expect town.correct(Plot(2, 0), :pond) fails Refusal.not_our_land
  town = grown(town, 1)
  expect town.correct(morningside, :well) fails Refusal.finished
}

test "corrections wait until the builders are done" {
  var town = small_hamlet()
  town.hand_on()
  town.build(Plot(1, -1), 0)
  expect town.correct(Plot(1, -1), :well) fails Refusal.still_building
}

test "a strike and a restoring each add an amendment, and change nothing else" {
  var town = two_lanes()
  town.correct(morningside, :pond)
  before = copy town
  ponds = Pairing(:pond, :lane)
  town.strike(ponds)
  expect struck_in(town.amendments, Pairing(:lane, :pond)) == 1
  expect not is_struck(town.amendments, Pairing(:lane, :lane))
  town.restore(ponds)
  expect not is_struck(town.amendments, ponds)
  expect town.amendments.map(it => it.change)
    == [before.amendments[0].change, :strike(ponds), :restoring(ponds)]
  expect town.ground == before.ground and town.new_examples() == before.new_examples()

  hand_down(edit town)
  town.strike(ponds)
  expect struck_in(town.amendments, ponds) == 2
}

test "only an unstruck line of the card can be struck, and only a struck one restored" {
  var town = two_lanes()
  lanes = Pairing(:lane, :lane)
  expect town.strike(Pairing(:lane, :pond)) fails Refusal.not_on_the_card
  expect town.restore(lanes) fails Refusal.not_struck
  town.strike(lanes)
  expect town.strike(lanes) fails Refusal.already_struck
}

test "nothing is struck or restored in the hamlet, while they build, or in a finished town" {
  (lanes, gardens) = (Pairing(:lane, :lane), Pairing(:cottage, :garden))
  var hamlet = small_hamlet()
  expect hamlet.strike(lanes) fails Refusal.not_handed_on

  var town = first_district()
  town.strike(lanes)
  town.hand_on()
  expect town.strike(gardens) fails Refusal.still_building
  expect town.restore(lanes) fails Refusal.still_building
  fill_bare_plots(edit town)
  town = grown(town, 1)
  expect town.strike(gardens) fails Refusal.finished
  expect town.restore(lanes) fails Refusal.finished
}

fn count_in(town: Town, district: Int, tile: Tile?) -> Int {
  town.ground.count((plot, piece) => plot.district() == district and piece.tile() == tile)
}

test "with every custom struck they leave only greens, until one is restored" {
  var town = two_lanes()
  town.strike(Pairing(:lane, :lane))
  hand_down(edit town)
  expect count_in(town, 2, none) == 37
  expect count_in(town, 0, :lane) + count_in(town, 1, :lane) == 74
  town.restore(Pairing(:lane, :lane))
  hand_down(edit town)
  expect count_in(town, 3, :lane) == 37 and count_in(town, 2, none) == 37
}

// Lists what the grandchildren lay on a plot, for each of the first few draws.
fn draws(town: Town, plot: Plot, count: Size) -> List<Tile?> {
  List.filled_by(count, luck => {
    var tried = copy town
    tried.hand_on()
    tried.build(plot, luck)
    tile_at(tried.ground, plot)
  })
}

test "a strike leaves the other odds alone, and a restored custom has its whole count" {
  var town = two_lanes()
  town.correct(morningside, :pond)   // This has six lanes beside it.
  town.correct(Plot(10, -6), :well)  // This has three.

  // One plot has a single lane beside it, and the other has nothing.
  (edge, middle) = (Plot(0, 4), nether_end)
  town.strike(Pairing(:lane, :pond))
  expect draws(town, edge, 8) == [:lane, :well, :well, :well, :lane, :well, :well, :well]
  expect not draws(town, middle, 20).has(:pond)
  town.restore(Pairing(:lane, :pond))
  expect draws(town, edge, 10).count(tile => tile == :pond) == 6
  expect draws(town, middle, 20).has(:pond)
}

test "a try goes back to the town as it was handed on, down to the order of its pieces" {
  var town = small_hamlet()
  for _ in 1..each(1, 2, 6) { hand_down(edit town) }
  var handed_on = copy town
  handed_on.hand_on()
  hand_down(edit town)
  town.try_again()
  expect json.encode(town) == json.encode(handed_on)
}

test "with the same luck a try comes out as the first did, whatever has been struck or restored" {
  var town = mill_pond()
  (gardens, lanes) = (Pairing(:cottage, :garden), Pairing(:cottage, :lane))
  town.strike(gardens)
  hand_down(edit town, seed: 7)
  first = copy town.ground
  town.restore(gardens)
  town.strike(lanes)
  rebuild(edit town, seed: 8)
  expect town.ground != first
  rebuild(edit town, seed: 7)
  expect town.ground == first and town.amendments.size == 3
}

test "corrections stay through a try, and the builders don't learn from them yet" {
  var town = two_lanes()
  town.correct(morningside, :pond)
  before = copy town
  rebuild(edit town)
  expect town.amendments == before.amendments
  expect town.ground[morningside] == before.ground[morningside]
  expect morningside.neighbors().all(plot => town.ground[plot].is_green())
  expect count_in(town, 1, :lane) == 30 and town.new_examples().is_empty()
}

test "nobody tries again in the hamlet, while they build, or in a finished town" {
  var town = small_hamlet()
  expect town.try_again() fails Refusal.not_handed_on
  town.hand_on()
  expect town.try_again() fails Refusal.still_building
  town = grown(small_hamlet(), 1)
  expect town.try_again() fails Refusal.finished
}
