import ./customs { times_seen }
import ./helpers { corrected }

// A cottage has two lanes to its south, which also touch each other, and a garden to its north.
fn small_hamlet() -> Town {
  var town = Town()
  town.lay_out(Plot(0, 0), :cottage)
  town.lay_out(Plot(0, 1), :lane)
  town.lay_out(Plot(-1, 1), :lane)
  town.lay_out(Plot(0, -1), :garden)
  town
}

test "the children count each shared side once" {
  var town = small_hamlet()
  town.hand_on()
  expect town.examples.size == 4
  expect times_seen(town.examples, :cottage, :lane) == 2
  expect times_seen(town.examples, :lane, :lane) == 1
  expect times_seen(town.examples, :cottage, :garden) == 1
}

test "a tile that was replaced or cleared teaches nothing" {
  var town = small_hamlet()
  town.lay_out(Plot(0, -1), :pond)
  town.lay_out(Plot(0, 1), none)
  town.hand_on()
  expect town.examples.size == 2
  expect is_custom(town.examples, :cottage, :pond) and is_custom(town.examples, :cottage, :lane)
}

test "a hamlet can't be handed on until two tiles touch" {
  var town = Town()
  expect town.hand_on() fails Refusal.nothing_to_study
  town.lay_out(Plot(0, 0), :cottage)
  town.lay_out(Plot(2, 0), :cottage)
  expect town.hand_on() fails Refusal.nothing_to_study
}

test "Grandmother builds only in her own district" {
  var town = Town()
  expect town.lay_out(Plot(4, 0), :cottage) fails Refusal.not_our_land
}

test "between the garden and the cottage, nothing that the children know will fit" {
  var town = small_hamlet()
  town.hand_on()
  town.build(Plot(1, -1), 0)
  expect town.ground.get(Plot(1, -1))?.work == :green([:cottage, :garden])
}

test "beside a lane, they build two cottages for each lane, and remember why" {
  var town = small_hamlet()
  town.hand_on()
  luck = each(0..3)
  town.build(Plot(0, 2), luck)
  some(:built(idea)) = town.ground.get(Plot(0, 2))?.work else panic("nothing was built")
  expect idea.tile == [Tile.cottage, Tile.cottage, Tile.lane][luck]
  expect idea.example.shows(idea.tile, :lane)
}

test "a green doesn't limit what is built beside it" {
  var town = small_hamlet()
  town.hand_on()
  town.build(Plot(1, -1), 0)
  town.build(Plot(2, -1), 0)
  expect tile_at(town.ground, Plot(2, -1)) == :cottage
}

test "builders keep off the player's tiles and later districts, and finish before they hand on" {
  var town = small_hamlet()
  town.hand_on()
  expect town.build(Plot(0, 0), 0) fails Refusal.occupied
  expect town.build(Plot(3, 4), 0) fails Refusal.not_our_land
  expect town.hand_on() fails Refusal.still_building
}

// The first district is built, and has a green between the cottage and the garden.
fn first_district() -> Town {
  var town = small_hamlet()
  town.hand_on()
  town.build(Plot(1, -1), 0)
  for plot in town.bare_plots() { town.build(plot, 0) }
  town
}

test "a correction is noted at once, and the next generation inherits it" {
  var town = first_district()
  town.correct(Plot(1, -1), :well)
  expect town.amendments == [corrected(Plot(1, -1), :well, none, 1)]
  expect not is_custom(town.examples, :well, :garden)
  town.hand_on()
  expect is_custom(town.examples, :well, :garden) and is_custom(town.examples, :well, :cottage)
}

test "not even the player can change a tile of their own once the hamlet is handed on" {
  var town = first_district()
  town.correct(Plot(1, -1), :well)
  expect town.correct(Plot(1, -1), :pond) fails Refusal.players_tile
  expect town.correct(Plot(0, 0), :pond) fails Refusal.players_tile
  expect town.lay_out(Plot(0, 0), none) fails Refusal.not_our_land
}

test "corrections wait until the builders are done" {
  var town = small_hamlet()
  town.hand_on()
  town.build(Plot(1, -1), 0)
  expect town.correct(Plot(1, -1), :well) fails Refusal.still_building
}
