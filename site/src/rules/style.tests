import ./town { Town }

test "the heirloom is the tile with the most copies, wherever it comes in the order" {
  var town = Town()
  town.lay_out(Plot(-1, 0), :pond)
  town.lay_out(Plot(0, 0), :garden)
  town.lay_out(Plot(1, 0), :cottage)
  town.hand_on()
  expect heirloom(town.ground) is none and favorite_custom(town.ground) is none

  // One new garden copies the pond's example and one the cottage's. Her garden is in both.
  town.build(Plot(-2, 0), 0)
  town.build(Plot(2, 0), 0)
  expect heirloom(town.ground) == Plot(0, 0)
}
