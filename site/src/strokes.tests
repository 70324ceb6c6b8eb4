// A press on the map is meant for the town that the player could see.
import json
import test_tabs { wait }
import ./player { click_plot, gap, open_riddle, point_at, saved_town }
import ./rules/land { Plot }
import ./rules/sketch { Sketch, hamlet_from }
import ./rules/town { Town }

with test_tabs

fn with_first_district(take town: Town) -> Town {
  town.hand_on()
  for plot in town.bare_plots() { town.build(plot, 0) }
  town
}

test "a press changes nothing in a town that another tab has put under it" {
  set_time_limit(120s)
  tab = open_riddle()
  newer = each(hamlet_from(Sketch.mill_pond.plan), with_first_district(saved_town(tab)))
  point_at(tab, gap)
  tab.pointer_down()
  tab.store(:local, "town", json.encode(newer), is_heard: each(true, false))
  if each(true, false) { point_at(tab, Plot(-2, 0)) }
  tab.pointer_up()
  expect saved_town(tab) == newer

  // The next press is meant for the newer town. Zooming out puts back a map that was dragged.
  tab.press("-")
  wait(3s)
  click_plot(tab, Plot(-1, 0), generation: newer.generation)
  expect saved_town(tab).ground[Plot(-1, 0)].work == :placed(:cottage)
}

test "a press changes nothing in a town that Undo has put under it, so Redo still works" {
  set_time_limit(120s)
  tab = open_riddle()
  hamlet = saved_town(tab)
  if each(true, false) { tab.click("Mill pond") } else { tab.click("Let the children build") }
  point_at(tab, gap)
  tab.pointer_down()
  tab.press("ctrl+z")
  if each(true, false) { point_at(tab, Plot(-2, 0)) }
  tab.pointer_up()
  expect saved_town(tab) == hamlet and tab.is_enabled("Redo")
}
