import ./sketch { hamlet_from }
import ./town { Town }

test "the heirloom is the tile with the most copies, wherever it comes in the order" {
  var town = Town()
  town.lay_out(Plot(-1, 0), :pond)
  town.lay_out(Plot(0, 0), :garden)
  town.lay_out(Plot(1, 0), :cottage)
  town.hand_on()
  expect heirloom(town.ground) is none and favorite_custom(town.ground, []) is none

  // One new garden copies the pond's example and one the cottage's. Her garden is in both.
  town.build(Plot(-2, 0), 0)
  town.build(Plot(2, 0), 0)
  expect heirloom(town.ground) == Plot(0, 0)
}

fn style_of(plan: Str) -> Text { style_name(hamlet_from(plan).ground) }

// The commonest comes first, a tie goes to the earlier tool, and lanes don't count.
test style_of {
  "c p p p f f l l l l" => "The Pond and Field Style"
  "m p c"               => "The Cottage and Pond Style"
  "l l w"               => "The Plain Well Style"
  "l l"                 => "The Wandering Lane Style"
}
