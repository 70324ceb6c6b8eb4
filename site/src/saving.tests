// Keeping the town in the browser, and reading saves that are old or damaged.
import json
import test_tabs { TabStorageArea, css, open_blank_tab, wait }
import ./player { build_district, open_page, open_riddle, save_of, saved_town, store_save }
import ./rules/helpers { fill_bare_plots, morningside }
import ./rules/land { Plot }
import ./rules/sketch { Sketch, hamlet_from }

with test_tabs

const lost_town = "Your saved town couldn’t be read, so this one has taken its place."

test "after a reload, the builders carry on where they were" {
  set_time_limit(120s)
  tab = open_riddle()
  tab.click("Let the children build")
  wait(7s)
  tab.reload()
  expect tab.is_enabled("Hurry them")
  wait(5s)
  expect tab.has_text(css(".story p"), "Nothing fitted on 8 plots")
}

test "a save that is damaged, or that breaks the town's rules, gives way to a new town, and says so" {
  set_time_limit(120s)
  tab = open_riddle()
  build_district(tab, "Let the children build")
  saved = save_of(tab) else panic("nothing was saved")
  far_amendment = `{"plot":{"q":2147483647,"r":2147483647},"tile":"pond","generation":1}`
  damaged = each(
    "[1",
    saved.replace(`"placed":"pond"`, `"placed":"well"`),
    saved.replace(`"amendments":[]`, `"amendments":[` + far_amendment + "]"),
    `{"ground":[],"examples":[],"amendments":[],"generation":1}`,
    `{"ground":[],"examples":[],"amendments":[],"generation":7}`,
  )
  store_save(tab, damaged)
  expect tab.is_visible(lost_town)
  tab.reload()
  expect tab.texts(css(".story h2")) == ["Grandmother’s hamlet"] and tab.is_visible(lost_town)

  // What couldn't be read is set aside, and not written over.
  tab.click("Mill pond")
  expect tab.stored(:unsent, "town.unread") == damaged
}

test "the player is told when their save can't be read" {
  tab = open_riddle()
  tab.reload()
  expect not tab.is_visible(lost_town)
  store_save(tab, "[1")
  tab.reload()
  expect tab.is_visible(lost_town)
}

test "a town that an earlier version saved is carried on, and its save is left as it was" {
  set_time_limit(120s)
  var older = hamlet_from(Sketch.cider_farm.plan)
  older.hand_on()
  tab = open_blank_tab()
  tab.store(:local, "town", json.encode(older))
  tab.visit("/")
  tab.click("Hurry them")
  tab.reload()
  expect tab.has_text(css(".story p"), "have finished Morningside")
  expect saved_town(tab).examples == older.examples
  expect tab.stored(:local, "town") == json.encode(older)
}

test "corrections that were saved before there were strikes are read as they were" {
  set_time_limit(120s)
  var town = hamlet_from("l l . . . . . . . . . . . . . . . . m")
  town.hand_on()
  town.build(Plot(1, 0), 0)
  fill_bare_plots(edit town)
  town.correct(morningside, :pond)
  town.correct(Plot(1, 0), :well)
  pond = `{"plot":{"q":7,"r":-3},"tile":"pond","replaced":"lane","generation":1}`
  well = `{"plot":{"q":1,"r":0},"tile":"well","generation":1}`
  older = json.fill(
    `{"ground":?,"examples":?,"amendments":[],"generation":1}`,
    town.ground,
    town.examples,
  ).replace(`"amendments":[]`, `"amendments":[` + pond + "," + well + "]")

  tab = open_page()
  tab.store(each(TabStorageArea.local, TabStorageArea.unsent), "town", older)
  tab.reload()
  expect tab.texts(css(".amendment .sr-only")) == [
    "I would put a well on that green. It can go beside lanes and windmills.",
    "No, dear. A pond here, not a lane. It can go beside lanes.",
  ]

  tab.click("Hand down the card")
  expect saved_town(tab).amendments == town.amendments
}

test "a damaged save from an earlier version is announced, until there's a newer one" {
  tab = open_blank_tab()
  tab.store(:local, "town", "[1")
  tab.visit("/")
  expect tab.is_visible(lost_town)
  tab.click("Mill pond")
  tab.reload()
  expect not tab.is_visible(lost_town)
}

test "the game goes on when there's no room to save it" {
  tab = open_riddle()
  tab.set_storage_full(true)
  build_district(tab, "Let the children build")
  expect tab.has_text(css(".story p"), "Nothing fitted on 8 plots")
}
