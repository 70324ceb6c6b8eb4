import json
import test_tabs { TabStorageArea, css, open_blank_tab, role, wait }
import ./player {
  bare, build_district, click_plot, color_of, drag, gap, gravel, long_grass, open_page, open_riddle,
  save_of, saved_town, store_save, store_town, wait_for_map_to_rest, water,
}
import ./rules/helpers { fill_bare_plots, morningside }
import ./rules/land { Plot }
import ./rules/sketch { Sketch, hamlet_from }

with test_tabs

const lost_town = "Your saved town couldn’t be read, so this one has taken its place."

test "a drag is one step of Undo, and a click that changes nothing is none" {
  tab = open_page()
  tab.click("Lane")
  drag(tab, Plot(-3, 3), Plot(0, 3))
  click_plot(tab, Plot(0, 3))
  tab.click("Undo")
  expect color_of(tab, Plot(-3, 3)) == bare and tab.is_disabled("Undo")
  tab.click("Redo")
  expect color_of(tab, Plot(0, 3)) == gravel
}

test "two clicks are two steps of Undo" {
  tab = open_page()
  tab.click("Lane")
  click_plot(tab, Plot(-3, 3))
  click_plot(tab, Plot(0, 3))
  tab.click("Undo")
  expect color_of(tab, Plot(-3, 3)) == gravel and color_of(tab, Plot(0, 3)) == bare
}

test "Undo takes back a correction and all that it taught, and then the district" {
  tab = open_riddle()
  build_district(tab, "Let the children build")
  tab.click("Pond")
  click_plot(tab, gap, generation: 1)
  tab.click("Undo")
  wait(1s)  // The green has to spring up again.
  expect color_of(tab, gap, generation: 1) == long_grass
  expect tab.texts(css("[role=tab]")) == ["Customs (2)", "Amendments (0)"]
  tab.click("Undo")
  wait_for_map_to_rest()
  expect color_of(tab, gap) == bare
}

test "Undo stops the builders partway" {
  tab = open_riddle()
  before = save_of(tab)
  tab.click("Let the children build")
  wait(2s)
  tab.click("Undo")
  wait(2s)
  expect save_of(tab) == before
}

test "after a reload, the builders carry on where they were" {
  set_time_limit(120s)
  tab = open_riddle()
  tab.click("Let the children build")
  wait(7s)
  tab.reload()
  expect tab.is_enabled("Hurry them")
  wait(5s)
  expect tab.has_text(css(".story p"), "Nothing fitted on 8 plots")
}

test "two tabs build one district between them, and neither can undo the other's work" {
  set_time_limit(120s)
  tab = open_riddle()
  other = open_page()
  tab.click("Let the children build")
  wait(3s)  // This tab lays the first few pieces, and both maps come to rest.
  other.click("Hurry them")
  other.click("Pond")
  click_plot(other, gap, generation: 1)
  expect color_of(tab, gap, generation: 1) == water and tab.is_disabled("Undo")
  expect tab.has_text(css(".story p"), "Nothing fitted on 7 plots")
}

test "a second tab that's left open doesn't take Undo away from the one that's being played" {
  set_time_limit(120s)
  tab = open_riddle()
  hamlet = saved_town(tab)
  open_page().hide()
  tab.click("Let the children build")
  wait(2s)
  expect tab.is_enabled("Undo")
  tab.click("Undo")
  expect saved_town(tab) == hamlet
}

// Two tabs that both built would race to save, and each would clear the other's Undo.
test "whenever another tab opens, one tab builds at the usual pace" {
  set_time_limit(120s)
  tab = open_riddle()
  delay = each(none, some(500ms), some(1500ms))
  if delay is none { open_page().hide() }
  tab.click("Let the children build")
  if delay is some(time) {
    wait(time)
    open_page().hide()
  }

  wait(1s)
  laid = saved_town(tab).ground.size
  wait(4s)
  expect saved_town(tab).ground.size == laid + 20 and tab.is_enabled("Undo")
}

test "a tab that was only watching finishes the district if the other is closed" {
  set_time_limit(120s)
  tab = open_riddle()
  other = open_page()
  tab.click("Let the children build")
  wait(2s)
  tab.close()
  wait(14s)
  expect other.has_text(css(".story p"), "Nothing fitted on 8 plots")

  // It then builds the next district with no more than the usual pause.
  other.click("Hand down the card")
  wait(1s)
  expect saved_town(other).ground.size == 75
}

// A tab misses the other tabs' saves while the browser has it frozen.
test "a tab that missed a correction catches up, and doesn't save over it" {
  set_time_limit(120s)
  tab = open_riddle()
  build_district(tab, "Let the children build")
  var elsewhere = saved_town(tab)
  elsewhere.correct(gap, :pond)
  store_town(tab, elsewhere, is_heard: false)

  each(
    click_plot(tab, morningside, generation: 1),
    tab.click("Hand down the card"),
    tab.click("Undo"),
  )
  expect saved_town(tab) == elsewhere
  expect tab.is_visible("Amendments (1)") and tab.is_disabled("Undo")
}

test "builders in a tab that fell behind don't build over a correction" {
  tab = open_riddle()
  tab.click("Let the children build")
  var elsewhere = saved_town(tab)
  fill_bare_plots(edit elsewhere)
  elsewhere.correct(gap, :pond)
  store_town(tab, elsewhere, is_heard: false)

  each(wait(2s), tab.click("Hurry them"))
  expect saved_town(tab) == elsewhere and tab.is_enabled("Hand down the card")
}

test "a tab that still shows the hamlet can't rearrange it once it has been handed on" {
  tab = open_riddle()
  var elsewhere = saved_town(tab)
  elsewhere.hand_on()
  store_town(tab, elsewhere, is_heard: false)

  each(tab.click("High street"), click_plot(tab, Plot(0, 0)))
  expect saved_town(tab) == elsewhere and tab.is_disabled("Undo")
}

test "a drag that was meant for the hamlet corrects nothing in a town that has moved on" {
  tab = open_riddle()
  var elsewhere = saved_town(tab)
  elsewhere.hand_on()
  fill_bare_plots(edit elsewhere)
  store_town(tab, elsewhere, is_heard: false)

  drag(tab, Plot(-2, -1), Plot(3, -1))
  expect saved_town(tab).amendments == []
}

test "a save that is damaged, or that breaks the town's rules, gives way to a new town, and says so" {
  set_time_limit(120s)
  tab = open_riddle()
  build_district(tab, "Let the children build")
  saved = save_of(tab) else panic("nothing was saved")
  far_amendment = `{"plot":{"q":2147483647,"r":2147483647},"tile":"pond","generation":1}`
  damaged = each(
    "[1",
    saved.replace(`"placed":"pond"`, `"placed":"well"`),
    saved.replace(`"amendments":[]`, `"amendments":[` + far_amendment + "]"),
    `{"ground":[],"examples":[],"amendments":[],"generation":1}`,
    `{"ground":[],"examples":[],"amendments":[],"generation":7}`,
  )
  store_save(tab, damaged)
  expect tab.is_visible(lost_town)
  tab.reload()
  expect tab.texts(css(".story h2")) == ["Grandmother’s hamlet"] and tab.is_visible(lost_town)

  // What couldn't be read is set aside, and not written over.
  tab.click("Mill pond")
  expect tab.stored(:unsent, "town.unread") == damaged
}

test "the player is told when their save can't be read" {
  tab = open_riddle()
  tab.reload()
  expect not tab.is_visible(lost_town)
  store_save(tab, "[1")
  tab.reload()
  expect tab.is_visible(lost_town)
}

test "a town that an earlier version saved is carried on, and its save is left as it was" {
  set_time_limit(120s)
  var older = hamlet_from(Sketch.cider_farm.plan)
  older.hand_on()
  tab = open_blank_tab()
  tab.store(:local, "town", json.encode(older))
  tab.visit("/")
  tab.click("Hurry them")
  tab.reload()
  expect tab.has_text(css(".story p"), "have finished Morningside")
  expect saved_town(tab).examples == older.examples
  expect tab.stored(:local, "town") == json.encode(older)
}

test "corrections that were saved before there were strikes are read as they were" {
  set_time_limit(120s)
  var town = hamlet_from("l l . . . . . . . . . . . . . . . . m")
  town.hand_on()
  town.build(Plot(1, 0), 0)
  fill_bare_plots(edit town)
  town.correct(morningside, :pond)
  town.correct(Plot(1, 0), :well)
  pond = `{"plot":{"q":7,"r":-3},"tile":"pond","replaced":"lane","generation":1}`
  well = `{"plot":{"q":1,"r":0},"tile":"well","generation":1}`
  older = json.fill(
    `{"ground":?,"examples":?,"amendments":[],"generation":1}`,
    town.ground,
    town.examples,
  ).replace(`"amendments":[]`, `"amendments":[` + pond + "," + well + "]")

  tab = open_page()
  tab.store(each(TabStorageArea.local, TabStorageArea.unsent), "town", older)
  tab.reload()
  expect tab.texts(css(".amendment .sr-only")) == [
    "I would put a well on that green. It can go beside lanes and windmills.",
    "No, dear. A pond here, not a lane. It can go beside lanes.",
  ]

  tab.click("Hand down the card")
  expect saved_town(tab).amendments == town.amendments
}

test "a damaged save from an earlier version is announced, until there's a newer one" {
  tab = open_blank_tab()
  tab.store(:local, "town", "[1")
  tab.visit("/")
  expect tab.is_visible(lost_town)
  tab.click("Mill pond")
  tab.reload()
  expect not tab.is_visible(lost_town)
}

test "the game goes on when there's no room to save it" {
  tab = open_riddle()
  tab.set_storage_full(true)
  build_district(tab, "Let the children build")
  expect tab.has_text(css(".story p"), "Nothing fitted on 8 plots")
}

test "starting again warns that the old town won't be kept" {
  tab = open_riddle()
  tab.click("New town")
  expect tab.has_text(role(:dialog), "will be lost")
}

test "starting again asks first, and Undo brings the old town back" {
  tab = open_riddle()
  build_district(tab, "Let the children build")
  before = saved_town(tab)
  tab.click("New town")
  tab.click("Cancel")
  expect tab.texts(css(".story h2")) == ["The children"]
  tab.click("New town")
  tab.click("Start again")
  expect tab.texts(css(".story h2")) == ["Grandmother’s hamlet"]
  tab.click("Undo")
  expect saved_town(tab) == before
}
