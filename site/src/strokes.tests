// A press on the map is meant for the town that the player could see.
import test_tabs { css }
import ./art/camera { Camera, closest_scale }
import ./art/geometry { Point, center_of, corners }
import ./player {
  click_plot, color_at, gap, gravel, open_riddle, open_town, point_at_plot, saved_town, store_town,
  wait_for_map_to_rest,
}
import ./rules/helpers { fill_bare_plots }
import ./rules/land { Plot }
import ./rules/sketch { Sketch, hamlet_from }
import ./rules/town { Town }

with test_tabs

fn with_first_district(take town: Town) -> Town {
  town.hand_on()
  fill_bare_plots(edit town)
  town
}

test "a press changes nothing in a town that another tab has put under it" {
  set_time_limit(120s)
  tab = open_riddle()
  newer = each(hamlet_from(Sketch.mill_pond.plan), with_first_district(saved_town(tab)))
  point_at_plot(tab, gap)
  tab.pointer_down()
  store_town(tab, newer, is_heard: each(true, false))
  if each(true, false) { point_at_plot(tab, Plot(-2, 0)) }
  tab.pointer_up()
  expect saved_town(tab) == newer

  // The next press is meant for the newer town. Zooming out puts back a map that was dragged.
  tab.press("-")
  wait_for_map_to_rest()
  click_plot(tab, Plot(-1, 0), generation: newer.generation)
  expect saved_town(tab).ground[Plot(-1, 0)].work == :placed(:cottage)
}

test "a press changes nothing in a town that Undo has put under it, so Redo still works" {
  set_time_limit(120s)
  tab = open_riddle()
  hamlet = saved_town(tab)
  if each(true, false) { tab.click("Mill pond") } else { tab.click("Let the children build") }
  point_at_plot(tab, gap)
  tab.pointer_down()
  tab.press("ctrl+z")
  if each(true, false) { point_at_plot(tab, Plot(-2, 0)) }
  tab.pointer_up()
  expect saved_town(tab) == hamlet and tab.is_enabled("Redo")
}

test "a drag that runs off the map doesn't paint the plots that are hidden beyond its edge" {
  tab = open_town(hamlet_from(Sketch.mill_pond.plan))
  for _ in 0..2 { tab.click("Zoom in") }
  wait_for_map_to_rest()
  tab.click("Windmill")
  map = tab.bounding_box(css(".map"))
  tab.point_at(css(".map"), map.width - 3.0, map.height / 2.0)
  tab.pointer_down()
  tab.point_at(css(".map"), map.width + 390.0, map.height / 2.0)
  tab.pointer_up()
  expect saved_town(tab).ground[Plot(2, 0)].work == :placed(:windmill)
  expect saved_town(tab).ground[Plot(3, 0)].work == :placed(:cottage)
}

test "Enter shows the plot that it changes, even if a zoom has left the cursor off the map" {
  tab = open_town(hamlet_from(Sketch.mill_pond.plan))
  tab.click("Lane")
  for _ in 0..4 { tab.press_in(css(".map"), "left") }
  for _ in 0..2 { tab.press_in("Zoom in", "enter") }
  tab.press_in(css(".map"), "enter")
  wait_for_map_to_rest()
  expect saved_town(tab).ground[Plot(-3, 0)].work == :placed(:lane)

  // The cottage that was in the middle of the map has given way to the new lane.
  map = tab.bounding_box(css(".map"))
  expect color_at(tab, "#town", Point(map.width, map.height) / 2.0) == gravel
}

// These are the corners of the window, and a point on each of its sides.
const window_edges: List<Point> = [
  Point(1.0, 1.0), Point(440.0, 1.0), Point(1279.0, 1.0), Point(1279.0, 370.0),
  Point(1279.0, 799.0), Point(440.0, 799.0), Point(1.0, 799.0), Point(1.0, 370.0),
]

test "whichever edge a drag runs off, it changes only plots that are at least partly in sight" {
  set_time_limit(120s)
  before = hamlet_from(Sketch.mill_pond.plan)
  tab = open_town(before)
  tab.click("Townhouse")
  for _ in 0..3 { tab.click("Zoom in") }
  wait_for_map_to_rest()
  map = tab.bounding_box(css(".map"))
  middle = Point(map.width, map.height) / 2.0
  for end in window_edges {
    tab.point_at(css(".map"), middle.x, middle.y)
    tab.pointer_down()
    tab.point_at(css(".map"), end.x - map.x, end.y - map.y)
    tab.pointer_up()
  }

  camera = Camera { ..Camera.for_generation(0, middle * 2.0), scale: closest_scale }
  changed = saved_town(tab).ground.filter((plot, piece) => before.ground.get(plot) != piece).keys()
  expect [Plot(2, 0), Plot(-2, 0)].all(plot => changed.has(plot))
  for plot in changed {
    pixels = corners.map(corner => camera.to_screen(center_of(plot) + corner))
    expect pixels.any(pixel => 0.0 < pixel.x < map.width and 0.0 < pixel.y < map.height)
  }
}
