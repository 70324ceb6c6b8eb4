// What counts as a step of Undo, and what it takes back.
import test_tabs { css, wait }
import ./player {
  bare, build_district, click_plot, color_of, drag, gap, gravel, long_grass, open_page, open_riddle,
  save_of, saved_town, wait_for_map_to_rest,
}
import ./rules/land { Plot }

with test_tabs

test "a drag is one step of Undo, and a click that changes nothing is none" {
  tab = open_page()
  tab.click("Lane")
  drag(tab, Plot(-3, 3), Plot(0, 3))
  click_plot(tab, Plot(0, 3))
  tab.click("Undo")
  expect color_of(tab, Plot(-3, 3)) == bare and tab.is_disabled("Undo")
  tab.click("Redo")
  expect color_of(tab, Plot(0, 3)) == gravel
}

test "two clicks are two steps of Undo" {
  tab = open_page()
  tab.click("Lane")
  click_plot(tab, Plot(-3, 3))
  click_plot(tab, Plot(0, 3))
  tab.click("Undo")
  expect color_of(tab, Plot(-3, 3)) == gravel and color_of(tab, Plot(0, 3)) == bare
}

test "Undo takes back a correction and all that it taught, and then the district" {
  tab = open_riddle()
  build_district(tab, "Let the children build")
  tab.click("Pond")
  click_plot(tab, gap, generation: 1)
  tab.click("Undo")
  wait(1s)  // The green has to spring up again.
  expect color_of(tab, gap, generation: 1) == long_grass
  expect tab.texts(css("[role=tab]")) == ["Customs (2)", "Amendments (0)"]
  tab.click("Undo")
  wait_for_map_to_rest()
  expect color_of(tab, gap) == bare
}

test "Undo stops the builders partway" {
  tab = open_riddle()
  before = save_of(tab)
  tab.click("Let the children build")
  wait(2s)
  tab.click("Undo")
  wait(2s)
  expect save_of(tab) == before
}

test "Undo goes back 200 steps, and no further" {
  set_time_limit(480s)
  tab = open_page()
  tab.set_reduced_motion(true)  // Drawing each tile as it springs up would only slow the test down.
  tab.click("Bare ground")
  for key in ["left", "enter"] { tab.press_in(css(".map"), key) }
  cottage = saved_town(tab)
  expect cottage.ground.values().map(piece => piece.tile()) == [:cottage]

  // These keys pick up the Windmill and the Well.
  for _ in 0..100 {
    for key in ["9", "enter", "8", "enter"] { tab.press(key) }
  }

  for _ in 0..200 {
    expect tab.is_enabled("Undo")
    tab.press("ctrl+z")
  }

  expect tab.is_disabled("Undo") and saved_town(tab) == cottage
}
