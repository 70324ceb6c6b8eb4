// A press on the map is meant for the town that the player could see.
import json
import test_tabs { css, wait }
import ./art/geometry { Point }
import ./player { click_plot, color_at, gap, gravel, open_riddle, open_town, point_at, saved_town }
import ./rules/land { Plot }
import ./rules/sketch { Sketch, hamlet_from }
import ./rules/town { Town }

with test_tabs

fn with_first_district(take town: Town) -> Town {
  town.hand_on()
  for plot in town.bare_plots() { town.build(plot, 0) }
  town
}

test "a press changes nothing in a town that another tab has put under it" {
  set_time_limit(120s)
  tab = open_riddle()
  newer = each(hamlet_from(Sketch.mill_pond.plan), with_first_district(saved_town(tab)))
  point_at(tab, gap)
  tab.pointer_down()
  tab.store(:local, "town", json.encode(newer), is_heard: each(true, false))
  if each(true, false) { point_at(tab, Plot(-2, 0)) }
  tab.pointer_up()
  expect saved_town(tab) == newer

  // The next press is meant for the newer town. Zooming out puts back a map that was dragged.
  tab.press("-")
  wait(3s)
  click_plot(tab, Plot(-1, 0), generation: newer.generation)
  expect saved_town(tab).ground[Plot(-1, 0)].work == :placed(:cottage)
}

test "a press changes nothing in a town that Undo has put under it, so Redo still works" {
  set_time_limit(120s)
  tab = open_riddle()
  hamlet = saved_town(tab)
  if each(true, false) { tab.click("Mill pond") } else { tab.click("Let the children build") }
  point_at(tab, gap)
  tab.pointer_down()
  tab.press("ctrl+z")
  if each(true, false) { point_at(tab, Plot(-2, 0)) }
  tab.pointer_up()
  expect saved_town(tab) == hamlet and tab.is_enabled("Redo")
}

test "a drag that runs off the map doesn't paint the plots that are hidden beyond its edge" {
  tab = open_town(hamlet_from(Sketch.mill_pond.plan))
  for _ in 0..2 { tab.click("Zoom in") }
  wait(3s)
  tab.click("Windmill")
  map = tab.bounding_box(css(".map"))
  tab.point_at(css(".map"), map.width - 3.0, map.height / 2.0)
  tab.pointer_down()
  tab.point_at(css(".map"), map.width + 390.0, map.height / 2.0)
  tab.pointer_up()
  expect saved_town(tab).ground[Plot(2, 0)].work == :placed(:windmill)
  expect saved_town(tab).ground[Plot(3, 0)].work == :placed(:lane)
}

test "Enter shows the plot that it changes, even if a zoom has left the cursor off the map" {
  tab = open_town(hamlet_from(Sketch.mill_pond.plan))
  tab.click("Lane")
  for _ in 0..4 { tab.press_in(css(".map"), "left") }
  for _ in 0..2 { tab.press_in("Zoom in", "enter") }
  tab.press_in(css(".map"), "enter")
  wait(3s)
  expect saved_town(tab).ground[Plot(-3, 0)].work == :placed(:lane)

  // The cottage that was in the middle of the map has given way to the new lane.
  map = tab.bounding_box(css(".map"))
  expect color_at(tab, "#town", Point(map.width, map.height) / 2.0) == gravel
}
