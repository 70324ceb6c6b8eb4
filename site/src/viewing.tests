import test_tabs { css, wait }
import ./player {
  build_district, click_plot, color_at, color_of, drag, gravel, open_page, open_riddle, pixel_of,
  wait_for_map_to_rest, water,
}
import ./rules/helpers { morningside }
import ./rules/land { Plot }

with test_tabs

test "once the hamlet is handed on, a drag moves the map, and clicks land where it now is" {
  tab = open_riddle()
  build_district(tab, "Let the children build")
  drag(tab, Plot(1, 0), Plot(6, -1), generation: 1)
  expect color_of(tab, Plot(6, -1), generation: 1) == water
  expect tab.is_visible("Amendments (0)")

  tab.click("Trace")
  click_plot(tab, Plot(7, -1), generation: 1)
  expect tab.texts(css(".note h3")) == ["A green in the hamlet"]
}

test "a pinch zooms and paints nothing, even when one finger stays down" {
  tab = open_page()
  pond = pixel_of(tab, Plot(-1, -1))
  beyond_pond = pixel_of(tab, Plot(-2, -1)).toward(pond, 0.3)
  tab.finger_down(css(".map"), pond.x - 30.0, pond.y)
  tab.finger_down(css(".map"), pond.x + 30.0, pond.y, finger: 2)
  tab.finger_move(css(".map"), pond.x - 65.0, pond.y)
  tab.finger_move(css(".map"), pond.x + 65.0, pond.y, finger: 2)
  expect color_at(tab, "#town", beyond_pond) == water
  tab.finger_up(finger: 2)
  tab.finger_move(css(".map"), pond.x + 200.0, pond.y)
  tab.finger_up()
  expect tab.is_disabled("Undo")
}

test "a trace that would run off the screen brings the town back into view" {
  tab = open_riddle()
  build_district(tab, "Let the children build")
  drag(tab, morningside, Plot(0, 0), generation: 1)
  expect color_of(tab, Plot(0, 0), generation: 1) == gravel
  tab.click(css(".traceable", showing: "Ponds side by side"))
  wait_for_map_to_rest()
  expect color_of(tab, Plot(0, 0), generation: 1) == water
}

test "the page fits a phone" {
  tab = open_riddle()
  tab.resize(360, 740)
  expect not tab.overflows_horizontally(css("html"))
  build_district(tab, "Let the children build")
  expect not tab.overflows_horizontally(css("html"))
}

test "in a short window, the whole note is in sight" {
  tab = open_riddle()
  tab.resize(1280, 560)
  build_district(tab, "Let the children build")
  tab.click(css(".traceable", showing: "Lanes side by side"))
  note = tab.bounding_box(css(".note"))
  expect note.y + note.height <= 560.0
}

test "on a phone, handing on scrolls back to the map" {
  tab = open_riddle()
  tab.resize(360, 600)
  tab.click("Let the children build")
  wait(1s)
  expect tab.bounding_box(css(".map")).y >= 0.0
}
