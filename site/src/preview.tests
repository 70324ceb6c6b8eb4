// The pairings that a held tile would make.
import test_tabs { BrowserTab, css }
import ./player {
  build_district, click_plot, gap, open_holding, open_riddle, pixel_of, point_at_plot, saved_town,
  slip, wait_for_map_to_rest,
}
import ./rules/helpers { hand_down, morningside, nether_end, two_lanes }
import ./rules/land { Plot }
import ./rules/pairing { Pairing }
import ./rules/town { Town }

with test_tabs

fn is_showing(tab: BrowserTab) -> Bool { tab.count(css(".preview")) == 1 }

fn with_ponds_struck() -> Town {
  var town = two_lanes()
  town.correct(morningside, :pond)
  town.strike(Pairing(:lane, :pond))
  town
}

test "a held tile shows what's struck and what's new, by pointer or keyboard" {
  set_time_limit(120s)
  var town = with_ponds_struck()
  hand_down(edit town)
  tab = open_holding(town, "Pond")
  each(point_at_plot(tab, nether_end, generation: 2), tab.press_in(css(".map"), "left"))
  expect slip(tab) == ["Lanes beside ponds struck"]
  tab.press("8")
  expect slip(tab) == ["Lanes beside wells new"]
  tab.press("7")
  each(click_plot(tab, nether_end, generation: 2), tab.press_in(css(".map"), "enter"))
  expect saved_town(tab).amendments.size == 3 and not is_showing(tab)
}

test "each pairing is shown once, greens make none, and a line on the card isn't marked" {
  set_time_limit(120s)
  tab = open_riddle()
  build_district(tab, "Let the children build")
  tab.click("Pond")
  point_at_plot(tab, gap, generation: 1)
  expect slip(tab) == ["Lanes beside ponds new", "Ponds side by side"]

  // A line that a correction has just added is on the card.
  click_plot(tab, morningside, generation: 1)
  point_at_plot(tab, gap, generation: 1)
  expect slip(tab) == ["Lanes beside ponds", "Ponds side by side"]
}

test "a struck line at 0 isn't new" {
  var town = with_ponds_struck()
  for plot in morningside.neighbors() { town.correct(plot, :garden) }
  tab = open_holding(town, "Pond")
  point_at_plot(tab, Plot(-2, 0), generation: 1)
  expect slip(tab) == ["Lanes beside ponds struck"]
}

test "among greens, it says that there would be no pairings" {
  var town = two_lanes()
  town.strike(Pairing(:lane, :lane))
  hand_down(edit town)
  tab = open_holding(town, "Pond")
  point_at_plot(tab, nether_end, generation: 2)
  expect tab.texts(css(".preview")) == ["This would make no pairings"]
}

test "nothing is shown where the tile couldn't be a correction" {
  set_time_limit(120s)
  tab = open_riddle()
  point_at_plot(tab, gap)
  expect not is_showing(tab)
  tab.click("Let the children build")
  tab.press_in(css(".map"), "left")
  expect not is_showing(tab)
  tab.click("Hurry them")
  wait_for_map_to_rest()
  for (tool, plot, shows) in [
    ("Pond", morningside, true), ("Lane", morningside, false), ("Trace", morningside, false),
    ("Well", Plot(0, 0), false), ("Well", nether_end, false),
  ] {
    tab.click(tool)
    point_at_plot(tab, plot, generation: 1)
    expect is_showing(tab) == shows
  }
}

test "a resting finger sees the pairings, and can slide away without correcting" {
  tab = open_holding(two_lanes(), "Pond")
  pixel = pixel_of(tab, morningside, generation: 1)
  tab.finger_down(css(".map"), pixel.x, pixel.y)
  expect slip(tab) == ["Lanes beside ponds new"]
  tab.finger_move(css(".map"), pixel.x - 60.0, pixel.y)
  expect not is_showing(tab)
  tab.finger_up()
  expect saved_town(tab) == two_lanes()
}

test "the slip keeps clear of the plot, on a phone too" {
  set_time_limit(120s)
  tab = open_holding(two_lanes(), "Townhouse")
  tab.resize(each(1280, 360), 600)
  wait_for_map_to_rest()
  for plot in [Plot(10, -6), Plot(7, -6), Plot(-3, 3), Plot(7, 0)] {
    point_at_plot(tab, plot, generation: 1)
    (pixel, map) = (pixel_of(tab, plot, generation: 1), tab.bounding_box(css(".map")))
    near = test_tabs.BoundingBox {
      x: map.x + pixel.x - 30.0,
      y: map.y + pixel.y - 30.0,
      width: 60.0,
      height: 60.0,
    }

    expect not tab.bounding_box(css(".preview")).overlaps(near)
  }
}
