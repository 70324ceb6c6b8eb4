// The first half of a double click or tap can put something else under the second.
import random { Rng }
import test_tabs { BrowserTab, css, wait }
import ./art/geometry { Point }
import ./player {
  amendments_of, click_in_place, click_spot, count_in, open_holding, open_phone, open_town,
  saved_town, store_town, tap_spot, wait_for_map_to_rest,
}
import ./rules/helpers { mill_pond, two_lanes }
import ./rules/sketch { Sketch, hamlet_from }

with test_tabs

fn lanes_line() -> Text { css(".traceable", showing: "Lanes side by side") }

fn middle_of(tab: BrowserTab, target: Str) -> Point {
  box = tab.bounding_box(target)
  Point(box.x + box.width / 2.0, box.y + box.height / 2.0)
}

// Scrolls the page until the target's middle is this far from the top of the window.
fn scroll_to(tab: BrowserTab, target: Str, top: F64) {
  tab.hover(target)
  tab.scroll_by(target, 0.0, middle_of(tab, target).y - top)
  wait(1s)
  expect (middle_of(tab, target).y - top).abs() <= 1.0
}

test "a double tap on a line of the card traces it, and corrects nothing" {
  set_time_limit(120s)
  tab = open_phone(mill_pond())
  scroll_to(tab, lanes_line(), 160.0)
  tap_spot(tab, Point(195.0, 160.0))
  expect tab.bounding_box(css(".map")).y.abs() < 1.0
  expect tab.texts(css(".note h3")) == ["Lanes side by side"]
  wait(each(100ms, 300ms))
  tap_spot(tab, Point(195.0, 160.0))
  expect saved_town(tab) == mill_pond()
  expect tab.texts(css(".note h3")) == ["Lanes side by side"]
}

test "a double click on Cancel only closes the dialog, and a click a second later corrects" {
  set_time_limit(120s)
  tab = open_holding(two_lanes(), "Pond")
  tab.click("New town")
  wait(1s)
  spot = middle_of(tab, "Cancel")
  tab.click("Cancel")
  wait(150ms)
  click_spot(tab, spot)
  expect not tab.is_visible("Start a new town?") and saved_town(tab) == two_lanes()
  wait(1s)
  click_spot(tab, spot)
  expect saved_town(tab).ground.count((_, piece) => piece.tile() == :pond) == 1
  expect amendments_of(tab).size == 1 and amendments_of(tab)[0].starts_with("No. 1,")
}

test "a double click beside Help only closes it" {
  set_time_limit(120s)
  tab = open_town(two_lanes())
  tab.click("Help")
  wait_for_map_to_rest()
  spot = Point(100.0, 440.0)
  press(tab, css("dialog.help"), spot, false)
  wait(150ms)
  click_spot(tab, spot)
  expect tab.count(css("dialog.help")) == 0 and saved_town(tab) == two_lanes()
  wait(1s)
  click_spot(tab, spot)
  expect count_in(tab, 0, :cottage) == 1
}

test "a press counts again after half a second, or 30 pixels away" {
  set_time_limit(120s)
  (pause, shift, corrections) = each((480ms, 28.0, 0), (520ms, 0.0, 1), (0ms, 32.0, 1))
  tab = open_town(two_lanes())
  tab.click("New town")
  wait_for_map_to_rest()
  spot = middle_of(tab, "Cancel")
  tab.click("Cancel")
  wait(pause)
  click_spot(tab, spot - Point(0.0, shift))
  expect saved_town(tab).amendments.size == corrections
}

test "a tile can be picked and placed twice, with 150 ms between the clicks" {
  set_time_limit(120s)
  tab = open_town(two_lanes())
  wait_for_map_to_rest()
  for spot in [middle_of(tab, "Pond"), Point(559.0, 311.0), Point(696.0, 311.0)] {
    click_spot(tab, spot)
    wait(150ms)
  }

  expect count_in(tab, 1, :pond) == 2 and amendments_of(tab).size == 2
}

test "a tile can be picked and placed twice, with 150 ms between the taps" {
  set_time_limit(120s)
  tab = open_phone(two_lanes())

  // At 315 it's the very next plot, and near enough to be a double tap.
  last = each(Point(278.0, 198.0), Point(315.0, 198.0))
  for spot in [middle_of(tab, "Pond"), Point(339.0, 198.0), last] {
    tap_spot(tab, spot)
    wait(150ms)
  }

  expect count_in(tab, 1, :pond) == 2 and amendments_of(tab).size == 2
}

// These buttons move the page or the map, or lie over it. Some are in a dialog that another opens.
fn buttons() -> List<(Text?, Text)> {
  [
    (none, lanes_line()),
    (none, css(".onward .primary")),
    (none, "Zoom in"),
    (none, "Show all"),
    ("New town", "Cancel"),
    ("New town", "Start again"),
    ("Help", "Back to the town"),
  ]
}

fn press(tab: BrowserTab, target: Str, spot: Point, is_touch: Bool) {
  box = tab.bounding_box(target)
  if is_touch {
    tab.finger_down(target, spot.x - box.x, spot.y - box.y)
    tab.finger_up()
  } else {
    tab.point_at(target, spot.x - box.x, spot.y - box.y)
    click_in_place(tab)
  }
}

// This is up to `reach` away in each direction.
fn somewhere_near(spot: Point, reach: F64, edit luck: Rng) -> Point {
  spot + Point(luck.float() - 0.5, luck.float() - 0.5) * reach * 2.0
}

test "wherever a double or triple press begins off the map, the rest of it places no tile" {
  set_time_limit(120s)
  town = each(hamlet_from(Sketch.mill_pond.plan), mill_pond())
  is_touch = each(true, false)
  tab = if is_touch { open_phone(town) } else { open_town(town) }
  tab.set_reduced_motion(true)  // Gliding would only slow the test down.
  tab.click("Townhouse")
  var luck = random.new(1)
  for (opener, button) in buttons() {
    store_town(tab, town)
    wait(1s)
    if opener is some(label) { tab.click(label) }
    tab.hover(button)
    if is_touch and button == lanes_line() { scroll_to(tab, button, 140.0 + luck.float() * 80.0) }
    wait(1s)
    spot = somewhere_near(middle_of(tab, button), 10.0, edit luck)
    press(tab, button, spot, is_touch)
    for _ in 0..2 {
      wait(Duration.from_ms(luck.below(450)))
      press(tab, css("html"), somewhere_near(spot, 5.0, edit luck), is_touch)
      expect saved_town(tab).ground.all((_, piece) => piece.tile() != :townhouse)
    }
  }
}
