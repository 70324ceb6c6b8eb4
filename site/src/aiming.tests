// A held tile lands on the plot that's outlined, with the pairings on the slip, or nowhere.
import random { Rng }
import test_tabs { BrowserTab, becomes_true, css, wait }
import ./art/geometry { Point }
import ./player {
  amendments_of, click_in_place, click_spot, on_map, open_holding, open_phone, open_town,
  point_at_plot, point_at_spot, rest_finger_on_spot, saved_town, slip, tap_spot,
  wait_for_map_to_rest,
}
import ./provenance { plot_name }
import ./rules/ground { tiles_around }
import ./rules/helpers { mill_pond, morningside, two_lanes }
import ./rules/land { Plot }
import ./rules/pairing { Pairing }
import ./rules/tile { Tile }
import ./words

with test_tabs

fn plots_of(tab: BrowserTab, tile: Tile) -> List<Plot> {
  saved_town(tab).ground.filter((_, piece) => piece.tile() == tile).keys()
}

// The finger rests on the middle of Morningside, near the next plot, which is beside a well.
fn rest_and_slide(from: F64, by_pixels: F64) -> BrowserTab {
  tab = open_phone(two_lanes())
  tab.tap("Well")
  tap_spot(tab, Point(339.0, 198.0))
  tab.tap("Pond")
  rest_finger_on_spot(tab, Point(from, 198.0))
  expect slip(tab) == ["Lanes beside ponds new"]
  end = on_map(tab, Point(from + by_pixels, 198.0))
  tab.finger_move(css(".map"), end.x, end.y)
  tab
}

test "a finger that drifts over a border puts the tile on the plot that's outlined" {
  set_time_limit(120s)
  tab = each(rest_and_slide(289.0, 6.0), rest_and_slide(292.0, 3.0))
  expect slip(tab) == ["Lanes beside ponds new"]
  tab.finger_up()
  expect plots_of(tab, :pond) == [morningside]
  expect amendments_of(tab)[0].ends_with("It can go beside lanes.")
}

test "a finger that slides 12 pixels places nothing" {
  set_time_limit(120s)
  tab = rest_and_slide(289.0, 12.0)
  tab.finger_up()
  expect plots_of(tab, :pond).is_empty() and amendments_of(tab).size == 1
}

test "after a zoom by key, the outline and the slip are about the plot under the mouse" {
  set_time_limit(120s)
  tab = open_holding(two_lanes(), "Well")
  click_spot(tab, Point(559.0, 311.0))
  well = plots_of(tab, :well)[0]
  tab.click("Pond")
  point_at_spot(tab, Point(696.0, 311.0))
  expect slip(tab) == ["Lanes beside ponds new"]
  tab.press("+")
  wait_for_map_to_rest()
  expect slip(tab) == ["Lanes beside ponds new", "Ponds beside wells new"]
  click_in_place(tab)
  expect plots_of(tab, :pond) == [Plot(well.q + 1, well.r)]
  expect amendments_of(tab)[0].starts_with("No. 2,")
  expect amendments_of(tab)[0].ends_with("It can go beside lanes and wells.")
}

// The mouse rests on the middle of Morningside, and the keys take the outline two plots west.
fn step_away_from_mouse() -> BrowserTab {
  tab = open_holding(two_lanes(), "Pond")
  point_at_plot(tab, morningside, generation: 1)
  for _ in 0..2 { tab.press_in(css(".map"), "left") }
  wait(1s)
  tab
}

test "Enter puts the tile where the arrow keys took it, though the mouse rests elsewhere" {
  set_time_limit(120s)
  tab = step_away_from_mouse()
  tab.press("enter")
  expect plots_of(tab, :pond) == [Plot(5, -3)]
}

test "a click only fetches a tile that the arrow keys took away from the mouse" {
  set_time_limit(120s)
  tab = step_away_from_mouse()
  click_in_place(tab)
  expect plots_of(tab, :pond).is_empty()
  click_in_place(tab)
  expect plots_of(tab, :pond) == [morningside]
}

// The mouse rests just east of the middle of Morningside, and there's a well just west of it.
fn step_toward_well(steps: Int) -> BrowserTab {
  tab = open_holding(two_lanes(), "Well")
  click_spot(tab, Point(559.0, 311.0))
  tab.click("Pond")
  point_at_spot(tab, Point(696.0, 311.0))
  for _ in 0..steps { tab.press_in(css(".map"), "left") }
  tab
}

test "if the arrow keys took the outline to where no tile is shown, one click places the tile" {
  set_time_limit(120s)
  tab = step_toward_well(2)
  expect tab.texts(css("#cursor")) == ["A well in Morningside"] and tab.count(css(".preview")) == 0
  click_in_place(tab)
  expect plots_of(tab, :well) == [Plot(6, -3)] and plots_of(tab, :pond) == [Plot(8, -3)]
  expect amendments_of(tab)[0].starts_with("No. 2,")
  expect amendments_of(tab)[0].ends_with("It can go beside lanes.")
}

test "one step short of that the tile is shown, and the click places nothing" {
  set_time_limit(120s)
  tab = step_toward_well(1)
  expect tab.texts(css("#cursor")) == ["A lane in Morningside"]
  expect slip(tab) == ["Lanes beside ponds new", "Ponds beside wells new"]
  click_in_place(tab)
  expect plots_of(tab, :pond).is_empty() and amendments_of(tab).size == 1
}

test "a click only fetches a tile that a scroll took away from the mouse" {
  set_time_limit(120s)
  tab = open_town(two_lanes())
  tab.resize(600, 800)
  wait_for_map_to_rest()
  tab.click("Pond")
  point_at_plot(tab, morningside, generation: 1)
  tab.press("down")
  expect becomes_true(3s, () => tab.bounding_box(css("html")).y == -40.0)
  click_in_place(tab)
  expect plots_of(tab, :pond).is_empty()
}

type Placing = click | enter | finger

// Picks a spot in the upper right of the map, where Morningside starts out.
fn any_spot(tab: BrowserTab, edit luck: Rng) -> Point {
  map = tab.bounding_box(css(".map"))
  Point(map.width * (0.55 + 0.35 * luck.float()), map.height * (0.3 + 0.3 * luck.float()))
}

// Does something that moves the outline, or moves the map under it, and may leave the map gliding.
fn fidget(tab: BrowserTab, edit luck: Rng) {
  keys = ["left", "right", "up", "down", "+", "-"]
  match luck.below(4) {
    0 => tab.scroll_by(css(".map"), 0.0, F64(luck.below(200) - 120))
    else => tab.press_in(css(".map"), keys[luck.below(keys.size)])
  }

  wait(Duration.from_ms(luck.below(3) * 500))
}

// Mill pond is varied enough that a plot's name and pairings tell it from those near it.
test "whatever came before, a tile that's shown is placed as it's shown, or not at all" {
  set_time_limit(120s)
  placing = each(Placing.all)
  town = mill_pond()
  var luck = random.new(1), placed = 0
  tab = open_town(town)
  tab.click("Townhouse")
  for _ in 0..12 {
    tab.press("-")
    wait_for_map_to_rest()
    spot = any_spot(tab, edit luck)
    if placing == :finger {
      tab.finger_down(css(".map"), spot.x, spot.y)
      drifted = spot + Point(luck.float() - 0.5, luck.float() - 0.5) * 14.0
      tab.finger_move(css(".map"), drifted.x, drifted.y)
    } else {
      tab.point_at(css(".map"), spot.x, spot.y)
    }

    for _ in 0..luck.below(3) { fidget(tab, edit luck) }
    (name, pairings) = (tab.texts(css("#cursor")), tab.texts(css(".preview li span")))
    match placing {
      :click => click_in_place(tab)
      :enter => tab.press_in(css(".map"), "enter")
      :finger => tab.finger_up()
    }

    plot = plots_of(tab, :townhouse).first() else continue
    if not pairings.is_empty() {
      made = tiles_around(town.ground, plot).map(it => Pairing(:townhouse, it))
      expect name == [plot_name(town, plot)]
      expect Set.of(pairings) == Set.of(made.map(it => words.pairing(it)))
      placed += 1
    }

    tab.press("ctrl+z")
  }

  // A page that never placed anything would pass the rest.
  expect placed >= 5
}
