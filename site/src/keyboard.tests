import test_tabs { css }
import ./player {
  amendments_of, bare, build_district, click_plot, color_of, gap, gravel, open_holding, open_page,
  open_riddle, saved_town, slip, tool_in_hand,
}
import ./rules/helpers { morningside, two_lanes }
import ./rules/land { Plot }

with test_tabs

test "the hamlet can be laid out from the keyboard, whose cursor stops at the edge" {
  tab = open_page()
  tab.press_in(css(".map"), "3")
  for _ in 0..6 { tab.press("down") }
  expect tab.texts(css("#cursor")) == ["Bare ground in the hamlet"]
  tab.press("enter")
  expect tab.texts(css("#cursor")) == ["A lane in the hamlet"]
  for key in ["up", "right", "space"] { tab.press(key) }
  expect color_of(tab, Plot(0, 2)) == gravel
  tab.press("ctrl+z")
  expect color_of(tab, Plot(0, 2)) == bare and color_of(tab, Plot(-2, 3)) == gravel
}

test "only a fresh, plain Enter places a tile" {
  set_time_limit(120s)
  tab = open_holding(two_lanes(), "Pond")

  // There's no outline yet, so holding Enter down now leaves only its repeats to be tried.
  tab.focus(css(".map"))
  tab.key_down("enter")
  tab.press("left")
  expect slip(tab) == ["Lanes beside ponds new"]
  tab.key_repeat("enter")
  tab.key_up("enter")
  for keys in ["ctrl+enter", "alt+enter"] { tab.press(keys) }
  expect saved_town(tab) == two_lanes()

  tab.press("enter")
  expect saved_town(tab).ground[morningside].work == :placed(:pond)
  expect amendments_of(tab).size == 1 and amendments_of(tab)[0].starts_with("No. 1,")
}

test "a tile can be traced from the keyboard" {
  tab = open_riddle()
  build_district(tab, "Let the children build")
  for key in ["0", "left", "enter"] { tab.press_in(css(".map"), key) }
  expect tab.texts(css(".note h3")) == ["A lane in Morningside"]
  tab.press("escape")
  expect tab.count(css(".note")) == 0
}

test "of all the shortcuts, only Undo and Redo take back a correction or bring it back" {
  set_time_limit(120s)
  tab = open_riddle()
  build_district(tab, "Let the children build")
  before = saved_town(tab)
  click_plot(tab, gap, generation: 1)
  corrected = saved_town(tab)
  expect corrected != before

  for (step, town) in [("ctrl+z", before), ("ctrl+shift+z", corrected)] {
    tab.press(step)
    expect saved_town(tab) == town
    for key in "0 1 2 3 4 5 6 7 8 9 + - escape z".words() { tab.press(key) }
    tab.click("Help")
    tab.click("Back to the town")
    expect saved_town(tab) == town
  }
}

test "shortcuts wait while the help is open" {
  tab = open_page()
  tab.click("Help")
  tab.press("3")
  tab.click("Back to the town")
  expect tool_in_hand(tab) == ["Cottage"]
}

test "the plus key zooms in, though it takes Shift to type it" {
  tab = open_page()
  tab.press("+")
  expect tab.is_enabled("Zoom out")
}

test "each key for a tool or for zooming does what Help says" {
  set_time_limit(120s)
  tab = open_page()
  tools = "Cottage Townhouse Lane Garden Orchard Field Pond Well Windmill Clear".words().list()
  for at in reverse 0..tools.size {
    tab.press("{(at + 1) % 10}")
    expect tool_in_hand(tab) == [tools[at]]
  }

  tab.press("+")
  expect tab.is_enabled("Zoom out")
  tab.press("-")
  expect tab.is_disabled("Zoom out")
  tab.click("Help")
  tab.click("Keys")
  expect tab.count(css("dt", text: "Zoom in")) == 1
}

test "Undo doesn't leave the cursor on land that the family no longer has" {
  set_time_limit(120s)
  tab = open_riddle()
  tab.click("Let the children build")
  tab.press_in(css(".map"), "left")
  expect tab.texts(css("#cursor")) == ["Bare ground in Morningside"]
  tab.press("ctrl+z")
  expect not tab.has_text(css("#cursor"), "Morningside")
}
