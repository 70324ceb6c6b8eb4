// A held tile lands on the plot that's outlined, with the pairings on the slip, or nowhere.
import test_tabs { BrowserTab, css, wait }
import ./art/geometry { Point }
import ./player {
  amendments_of, click_at, finger_down_at, on_map, open_phone, open_town, point_at, point_to,
  saved_town, slip, tap_at,
}
import ./rules/helpers { two_lanes }
import ./rules/land { Plot }
import ./rules/tile { Tile }

with test_tabs

const morningside = Plot(7, -3)

fn plots_of(tab: BrowserTab, tile: Tile) -> List<Plot> {
  saved_town(tab).ground.filter((_, piece) => piece.tile() == tile).keys()
}

// The finger rests on the middle of Morningside, near the next plot, which is beside a well.
fn rest_and_slide(from: F64, by_pixels: F64) -> BrowserTab {
  tab = open_phone(two_lanes())
  tab.tap("Well")
  tap_at(tab, Point(339.0, 198.0))
  tab.tap("Pond")
  finger_down_at(tab, Point(from, 198.0))
  expect slip(tab) == ["Lanes beside ponds new"]
  end = on_map(tab, Point(from + by_pixels, 198.0))
  tab.finger_move(css(".map"), end.x, end.y)
  tab
}

test "a finger that drifts over a border puts the tile on the plot that's outlined" {
  set_time_limit(120s)
  tab = each(rest_and_slide(289.0, 6.0), rest_and_slide(292.0, 3.0))
  expect slip(tab) == ["Lanes beside ponds new"]
  tab.finger_up()
  expect plots_of(tab, :pond) == [morningside]
  expect amendments_of(tab)[0].ends_with("It can go beside lanes.")
}

test "a finger that slides 12 pixels places nothing" {
  set_time_limit(120s)
  tab = rest_and_slide(289.0, 12.0)
  tab.finger_up()
  expect plots_of(tab, :pond).is_empty() and amendments_of(tab).size == 1
}

test "after a zoom by key, the outline and the slip are about the plot under the mouse" {
  set_time_limit(120s)
  tab = open_town(two_lanes())
  wait(3s)
  tab.click("Well")
  click_at(tab, Point(559.0, 311.0))
  well = plots_of(tab, :well)[0]
  tab.click("Pond")
  point_to(tab, Point(696.0, 311.0))
  expect slip(tab) == ["Lanes beside ponds new"]
  tab.press("+")
  wait(3s)
  expect slip(tab) == ["Lanes beside ponds new", "Ponds beside wells new"]
  tab.pointer_down()
  tab.pointer_up()
  expect plots_of(tab, :pond) == [Plot(well.q + 1, well.r)]
  expect amendments_of(tab)[0].starts_with("No. 2,")
  expect amendments_of(tab)[0].ends_with("It can go beside lanes and wells.")
}

// The mouse rests on the middle of Morningside, and the keys take the outline two plots west.
fn step_away_from_mouse() -> BrowserTab {
  tab = open_town(two_lanes())
  wait(3s)
  tab.click("Pond")
  point_at(tab, morningside, generation: 1)
  for _ in 0..2 { tab.press_in(css(".map"), "left") }
  wait(1s)
  tab
}

test "Enter puts the tile where the arrow keys took it, though the mouse rests elsewhere" {
  set_time_limit(120s)
  tab = step_away_from_mouse()
  tab.press("enter")
  expect plots_of(tab, :pond) == [Plot(5, -3)]
}

test "a click only fetches a tile that the arrow keys took away from the mouse" {
  set_time_limit(120s)
  tab = step_away_from_mouse()
  tab.pointer_down()
  tab.pointer_up()
  expect plots_of(tab, :pond).is_empty()
  tab.pointer_down()
  tab.pointer_up()
  expect plots_of(tab, :pond) == [morningside]
}
