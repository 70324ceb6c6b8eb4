import test_tabs { BrowserTab, css, wait }
import ./art/geometry { Point }
import ./player {
  amendments_of, build_district, click_plot, click_spot, color_at, gap, note, open_holding,
  open_riddle, pixel_of,
}
import ./provenance { provenance_of }
import ./rules/customs { fill_hat }
import ./rules/ground { tiles_around }
import ./rules/helpers { fill_bare_plots, hamlet_of_two_lanes, hand_down, morningside, two_lanes }
import ./rules/land { Plot, all_plots }
import ./rules/pairing { Pairing }
import ./rules/town { Town }
import ./rules/tile { Tile }

with test_tabs

const red = "b23a2e"

// Grandmother puts a pond on the border of two lanes, and the grandchildren's first piece copies
// it.
fn town_with_a_pond() -> Town {
  var town = two_lanes()
  town.correct(Plot(5, 0), :pond)
  town.hand_on()
  town.build(Plot(1, 3), 2)  // The hat holds two lanes, and then the ponds.
  fill_bare_plots(edit town)
  town
}

test "a builder's tile is tied to the pair that inspired it" {
  tab = open_holding(two_lanes(), "Trace")
  click_plot(tab, morningside, generation: 1)
  expect note(tab) == [
    "A lane in Morningside",
    "Ada, Bram and Clem laid it, remembering a lane beside a lane in Grandmother’s hamlet.",
  ]

  tab.hover("Trace")
  wait(1s)
  shared_side = pixel_of(tab, Plot(0, 0), 1).toward(pixel_of(tab, Plot(1, 0), 1), 0.5)
  expect color_at(tab, "#overlay", shared_side) == red
  expect color_at(tab, "#overlay", pixel_of(tab, morningside, 1)) == red
  expect color_at(tab, "#overlay", pixel_of(tab, Plot(8, -3), 1)) != red

  tab.click("Close the note")
  wait(1s)
  expect note(tab).is_empty() and color_at(tab, "#overlay", shared_side) != red
}

test "the player's tile and its custom count the pieces that they inspired" {
  tab = open_holding(two_lanes(), "Trace")
  click_plot(tab, Plot(1, 0), generation: 1)
  expect note(tab) == ["A lane in the hamlet", "You placed it yourself. It has inspired 72 pieces."]
  tab.click(css(".traceable"))
  expect note(tab)
    == ["Lanes side by side", "You set 1 example of this custom. It has inspired 72 pieces."]
  tab.click("Hand down the card")
  expect note(tab).is_empty()
}

test "an amendment opens and closes its note, and a click on the countryside only closes it" {
  set_time_limit(120s)
  tab = open_holding(two_lanes(), "Pond")
  click_plot(tab, morningside, generation: 1)
  told: List<Text> = [
    "A pond in Morningside",
    "You placed it with amendment no. 1. Nobody has copied it.",
  ]
  for shown in [told, [], told] {
    tab.click(css(".traceable", showing: "No. 1,"))
    expect note(tab) == shown
  }

  click_spot(tab, Point(20.0, 80.0))
  expect note(tab).is_empty() and amendments_of(tab).size == 1
}

test "a later generation's tile is traced to the amendment that it inherited" {
  tab = open_holding(town_with_a_pond(), "Trace")
  click_plot(tab, Plot(1, 3), generation: 2)
  expect note(tab) == [
    "A pond in Nether End",
    "Dot, Ezra and Fern laid it, remembering a pond beside a lane in amendment no. 1.",
  ]
}

// This time the pond is her second amendment. The grandchildren copy it as a pond on one plot, and
// as the lane beside it on another.
fn town_with_two_amendments() -> Town {
  var town = two_lanes()
  town.correct(Plot(-2, 0), :well)
  town.correct(Plot(5, 0), :pond)
  town.hand_on()
  town.build(Plot(1, 3), 2)
  town.build(Plot(4, 1), 1)
  fill_bare_plots(edit town)
  town
}

test "the note names the right amendment, and the right half of its example" {
  set_time_limit(120s)
  tab = open_holding(town_with_two_amendments(), "Trace")
  click_plot(tab, Plot(4, 1), generation: 2)
  expect note(tab) == [
    "A lane in Nether End",
    "Dot, Ezra and Fern laid it, remembering a lane beside a pond in amendment no. 2.",
  ]

  click_plot(tab, Plot(-2, 0), generation: 2)
  expect note(tab)
    == ["A well in the hamlet", "You placed it with amendment no. 1. Nobody has copied it."]
}

test "a thread runs to every copy of a tile or a custom, and the rest of the town fades" {
  town = town_with_two_amendments()
  copies = town.ground.keys()
    .filter(plot => town.ground[plot].work is :built(idea) and idea.example.tile == :pond)
  expect copies.size > 2

  tab = open_holding(town, "Trace")
  each(
    click_plot(tab, Plot(5, 0), generation: 2),
    tab.click(css(".traceable", showing: "Lanes beside ponds")),
  )
  tab.hover("Trace")
  wait(1s)
  expect note(tab)[1].ends_with("It has inspired {copies.size} pieces.")
  for plot in copies {
    expect color_at(tab, "#overlay", pixel_of(tab, plot, 2)) == red
  }

  expect veil_over(tab, Plot(1, 3)) == 0 and veil_over(tab, Plot(0, 7)) > 150
}

// How opaque the overlay is, a little to the west of where a thread would be knotted.
fn veil_over(tab: BrowserTab, plot: Plot) -> Int {
  pixel = pixel_of(tab, plot, 2).toward(pixel_of(tab, Plot(plot.q - 1, plot.r), 2), 0.3)
  tab.color_at(css("#overlay"), pixel.x, pixel.y).a
}

test "a custom's note counts the examples that haven't been handed down yet" {
  var town = two_lanes()
  town.correct(morningside, :pond)
  tab = open_holding(town, "Trace")
  tab.click("Customs (2)")
  tab.click(css(".traceable", showing: "Lanes beside ponds"))
  expect note(tab)
    == ["Lanes beside ponds", "You set 6 examples of this custom. Nobody has copied it."]
}

test "the note says so when half of an example has since been replaced" {
  var town = town_with_a_pond()
  town.correct(Plot(6, 0), :well)
  tab = open_holding(town, "Trace")
  click_plot(tab, Plot(1, 3), generation: 2)
  expect note(tab)[1].ends_with("amendment no. 1. You have since replaced that lane.")
}

test "a green says what stumped the builders" {
  set_time_limit(120s)
  tab = open_riddle()
  build_district(tab, "Let the children build")
  tab.click("Trace")
  click_plot(tab, gap, generation: 1)
  expect note(tab) == [
    "A green in the hamlet",
    "Ada, Bram and Clem knew of nothing that goes beside lanes and ponds at once.",
  ]
}

test "tracing a bare plot doesn't open a note later, when it's built on" {
  set_time_limit(120s)
  tab = open_riddle()
  tab.click("Let the children build")
  wait(2s)
  tab.click("Trace")
  click_plot(tab, Plot(10, -6), generation: 1)
  expect tab.texts(css("#cursor")) == ["Bare ground in Morningside"]
  tab.click("Hurry them")
  expect note(tab).is_empty()
}

test "a tile of Grandmother's counts the copies that came of a later correction beside it" {
  var town = hamlet_of_two_lanes()
  town.lay_out(Plot(-2, 0), :windmill)
  town.hand_on()
  fill_bare_plots(edit town)
  town.correct(Plot(-1, 0), :lane)
  town.hand_on()

  // The last idea in the hat is a windmill, and hers is the only one that they have seen.
  hat = fill_hat(town.examples, tiles_around(town.ground, Plot(1, 3)))
  town.build(Plot(1, 3), hat.size - 1)
  fill_bare_plots(edit town)
  expect town.ground.count((_, piece) => piece.tile() == :windmill) == 2

  tab = open_holding(town, "Trace")
  click_plot(tab, Plot(-2, 0), generation: 2)
  copies =
    town.ground.count((_, piece) => piece.work is :built(idea) and idea.example.has(:windmill))
  expect note(tab) == [
    "A windmill in the hamlet",
    "You placed it yourself. It has inspired {copies.with_noun("piece", "pieces")}.",
  ]
}

fn story_of(town: Town, plot: Plot) -> Text {
  (provenance_of(town, town.card_examples(), :plot(plot)) else panic("the plot is bare")).story
}

test "a green that only one kind of tile stumped names that kind plainly" {
  var town = hamlet_of_two_lanes()
  town.lay_out(Plot(-2, 0), :windmill)
  town.hand_on()
  town.build(Plot(-3, 0), 0)
  expect story_of(town, Plot(-3, 0))
    == "Ada, Bram and Clem knew of nothing that goes beside windmills."
}

test "each green blames the strike, and goes on doing so once the line is restored" {
  set_time_limit(120s)
  var town = two_lanes()
  town.strike(Pairing(:lane, :lane))
  hand_down(edit town)
  greens = all_plots.filter(plot => plot.district() == 2)
  notes: List<Text> = greens.map(plot => {
    if plot.neighbors().any(other => other.is_open_to(1)) {
      "Dot, Ezra and Fern would have built here, but you had struck “Lanes side by side”."
    } else {
      "Dot, Ezra and Fern had nothing to copy, since every custom was struck."
    }
  })

  expect greens.map(plot => story_of(town, plot)) == notes
  town.restore(Pairing(:lane, :lane))
  hand_down(edit town)
  expect greens.map(plot => story_of(town, plot)) == notes

  tab = open_holding(town, "Trace")
  click_plot(tab, Plot(0, 4), generation: 3)
  expect note(tab) == [
    "A green in Nether End",
    "Dot, Ezra and Fern would have built here, but you had struck “Lanes side by side”.",
  ]
}

test "a green names every strike that was in the way, and no other" {
  var town = two_lanes()
  town.correct(Plot(4, 0), :pond)
  town.correct(Plot(3, 0), :pond)
  town.correct(morningside, :well)
  for tile in [Tile.lane, Tile.pond, Tile.well] { town.strike(Pairing(:lane, tile)) }
  town.hand_on()
  fill_bare_plots(edit town)

  // This is beside a pond and a lane. A well was never seen beside a pond, so its strike is no
  // matter.
  blame = "Dot, Ezra and Fern would have built here, but you had struck “Lanes side by side” and “Lanes beside ponds”."
  expect story_of(town, Plot(4, 1)) == blame

  // Nor does it become one when that pairing is taught later, or another is struck.
  town.correct(Plot(4, -1), :well)
  town.strike(Pairing(:pond, :pond))
  town.hand_on()
  expect story_of(town, Plot(4, 1)) == blame
}

test "a green doesn't blame a strike if nothing would have fitted anyway" {
  var town = hamlet_of_two_lanes()
  town.lay_out(Plot(2, 1), :windmill)
  town.hand_on()
  fill_bare_plots(edit town)
  town.strike(Pairing(:lane, :lane))
  hand_down(edit town)
  expect story_of(town, Plot(3, 1))
    == "Dot, Ezra and Fern knew of nothing that goes beside lanes and windmills at once."
}
