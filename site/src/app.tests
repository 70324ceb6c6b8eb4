import test_tabs { BrowserTab, css, wait }
import ./art/geometry { Point }
import ./player {
  bare, click_plot, color_at, color_of, drag, first_card, gravel, open_page, pixel_of,
  point_at_plot, tool_in_hand, water,
}
import ./rules/land { Plot }
import ./rules/tile { Tile }

with test_tabs

test "a first visit has the Cottage in hand, nothing to undo, and a card for the first few tiles" {
  tab = open_page()
  expect tool_in_hand(tab) == ["Cottage"] and tab.is_disabled("Undo")
  expect tab.texts(css(".custom")) == first_card
}

test "Clear becomes Trace when the hamlet is handed on, and a tile stays in hand" {
  tab = open_page()
  tab.click("Clear")
  tab.click("Let the children build")
  expect tool_in_hand(tab) == ["Trace"]
  tab.click("Undo")
  expect tool_in_hand(tab) == ["Clear"]
  tab.click("Pond")
  tab.click("Let the children build")
  expect tool_in_hand(tab) == ["Pond"] and tab.is_enabled("Hurry them")
}

test "a tile goes where it's clicked, and can be replaced or cleared" {
  set_time_limit(120s)
  tab = open_page()
  for (tool, color) in [("Pond", water), ("Lane", gravel), ("Clear", bare)] {
    tab.click(tool)
    click_plot(tab, Plot(-1, 3))
    expect color_of(tab, Plot(-1, 3)) == color
    expect color_of(tab, Plot(0, 3)) == bare
  }
}

test "a quick drag paints each plot that it crosses, as far as the edge of the hamlet" {
  set_time_limit(120s)
  tab = open_page()
  tab.click("Lane")
  drag(tab, Plot(-2, 3), Plot(2, 3))
  expect [-3, -2, -1, 0].map(q => color_of(tab, Plot(q, 3))) == [bare, gravel, gravel, gravel]
  expect color_of(tab, Plot(1, 3)) != gravel
}

test "a touch that's interrupted builds nothing, and nor does a right click" {
  tab = open_page()
  pixel = pixel_of(tab, Plot(0, 3))
  tab.finger_down(css(".map"), pixel.x, pixel.y)
  tab.cancel_touch()
  point_at_plot(tab, Plot(0, 3))
  tab.right_click(css(".map"))
  expect color_of(tab, Plot(0, 3)) == bare
}

test "a sketch replaces the hamlet" {
  tab = open_page()
  tab.click("High street")
  expect color_of(tab, Plot(0, 0)) == gravel
  tab.click("Bare ground")
  expect color_of(tab, Plot(0, 0)) == bare
}

test "the card tallies the hamlet as it's laid out, with the commonest pairing first" {
  tab = open_page()
  tab.click("Bare ground")
  expect tab.is_visible("Nothing yet. Put two tiles side by side.")
  click_plot(tab, Plot(0, 0))
  tab.click("Garden")
  click_plot(tab, Plot(0, -1))
  tab.click("Pond")
  for plot in [Plot(1, 0), Plot(0, 1), Plot(-1, 1)] { click_plot(tab, plot) }
  expect tab.texts(css(".custom"))
    == ["Cottages beside ponds 3", "Ponds side by side 2", "Cottages beside gardens 1"]
}

test "the page survives random use" {
  set_time_limit(120s)
  open_page().run_random_steps(60)
}

// Counts the tally marks on a line of the card. The first line is 1.
fn marks_on(tab: BrowserTab, line: Int) -> Int? {
  tab.attribute(css(".line:nth-child({line}) .tally path"), "d")?.bytes.count(it => it == 'M')
}

test "a tally has a mark for each example" {
  tab = open_page()
  tab.click("Bare ground")
  drag(tab, Plot(-3, 0), Plot(3, 0))
  expect tab.texts(css(".custom")) == ["Cottages side by side 6"]
  expect marks_on(tab, 1) == 6
}

test "a tally stops at 15 marks, and its number doesn't" {
  tab = open_page()
  tab.click("Mill pond")
  expect tab.texts(css(".custom"))[..2] == ["Cottages beside lanes 21", "Ponds side by side 11"]
  expect marks_on(tab, 1) == 15 and marks_on(tab, 2) == 11
}

test "each kind of tile looks different on the map" {
  set_time_limit(120s)
  tab = open_page()
  center = pixel_of(tab, Plot(-1, 3))
  var looks = Set<List<Text>>()
  for tile in Tile.all {
    tab.click(tile.label)
    click_plot(tab, Plot(-1, 3))
    wait(1s)
    looks.add([0.0, -30.0].map(rise => color_at(tab, "#town", center + Point(0.0, rise))))
  }

  expect looks.size == 9
}
