// Striking a custom from the card, and restoring it.
import test_tabs { BrowserTab, css }
import ./player {
  amendments_of, build_district, click_plot, count_in, open_holding, open_page, open_phone,
  open_town, saved_town, store_town, turn_card_to,
}
import ./rules/helpers { morningside, nether_end, two_lanes }
import ./rules/pairing { Pairing }
import ./rules/sketch { Sketch, hamlet_from }
import ./rules/town { Town }

with test_tabs

fn turn_to_customs(tab: BrowserTab) -> List<Text> {
  turn_card_to(tab, "Customs")
  tab.texts(css(".custom"))
}

fn turn_to_amendments(tab: BrowserTab) -> List<Text> {
  turn_card_to(tab, "Amendments")
  amendments_of(tab)
}

// Puts a pond in the middle of Morningside, and strikes the line that it adds.
fn open_with_pond_struck() -> BrowserTab {
  tab = open_holding(two_lanes(), "Pond")
  click_plot(tab, morningside, generation: 1)
  expect turn_to_customs(tab) == ["Lanes beside ponds 6", "Lanes side by side 1"]
  tab.click("Strike lanes beside ponds")
  tab
}

test "a line that a correction has just added can be struck, and stays struck when it's made again" {
  set_time_limit(120s)
  tab = open_with_pond_struck()
  expect tab.texts(css(".custom")) == ["Lanes beside ponds 6 struck", "Lanes side by side 1"]
  expect turn_to_amendments(tab) == [
    "No. 2, to Ada, Bram and Clem Never again, my loves. I strike out lanes beside ponds.",
    "No. 1, to Ada, Bram and Clem No, dear. A pond here, not a lane.",
  ]

  build_district(tab, "Hand down the card")
  expect count_in(tab, 2, :lane) == 37

  click_plot(tab, nether_end, generation: 2)
  expect turn_to_amendments(tab)[0]
    == "No. 3, to Dot, Ezra and Fern Not a lane, my loves, but a pond."
  expect turn_to_customs(tab) == ["Lanes beside ponds 12 struck", "Lanes side by side 1"]
  tab.click("Trace")
  click_plot(tab, nether_end, generation: 2)
  expect tab.has_text(css(".note p"), "You placed it with amendment no. 3.")
  build_district(tab, "Hand down the card")
  expect count_in(tab, 3, :lane) == 37
}

test "with the only line struck they ask for help, and once it's restored they build again" {
  set_time_limit(120s)
  tab = open_town(two_lanes())
  tab.click("Strike lanes side by side")
  build_district(tab, "Hand down the card")
  expect count_in(tab, 2, none) == 37 and count_in(tab, 0, :lane) + count_in(tab, 1, :lane) == 74
  expect tab.has_text(css(".story p"), "37 plots, so they left greens and ask for your help.")
  tab.click(css(".traceable"))
  expect tab.texts(css(".note p"))
    == ["You set 1 example of this custom. It has inspired 72 pieces."]

  tab.click("Restore lanes side by side")
  build_district(tab, "Hand down the card")
  expect count_in(tab, 3, :lane) == 37 and count_in(tab, 2, none) == 37
  expect turn_to_amendments(tab) == [
    "No. 2, to Dot, Ezra and Fern I was too hasty. I restore lanes side by side.",
    "No. 1, to Ada, Bram and Clem Never again, my loves. I strike out lanes side by side.",
  ]

  tab.click(css(".traceable", showing: "No. 1,"))
  expect tab.texts(css(".note h3")) == ["Lanes side by side"]
}

test "a struck line stays at 0 until it's restored" {
  set_time_limit(120s)
  tab = open_with_pond_struck()
  tab.click("Garden")
  for plot in morningside.neighbors() { click_plot(tab, plot, generation: 1) }
  others: List<Text> = [
    "Lanes beside gardens 18",
    "Gardens side by side 6",
    "Gardens beside ponds 6",
    "Lanes side by side 1",
  ]
  expect turn_to_customs(tab) == others + ["Lanes beside ponds 0 struck"]
  tab.click("Restore lanes beside ponds")
  expect turn_to_customs(tab) == others and turn_to_amendments(tab).size == 9
}

test "Undo, Redo, a reload and another tab treat a strike as they do a correction" {
  set_time_limit(120s)
  tab = open_town(two_lanes())
  other = open_page()
  tab.click("Strike lanes side by side")
  tab.click("Undo")
  expect turn_to_customs(tab) == ["Lanes side by side 1"] and turn_to_amendments(tab).is_empty()
  tab.click("Redo")
  expect turn_to_customs(other) == ["Lanes side by side 1 struck"]
  other.click("Restore lanes side by side")
  expect turn_to_customs(tab) == ["Lanes side by side 1"] and tab.is_disabled("Undo")
  other.click("Undo")
  tab.reload()
  expect turn_to_customs(tab) == ["Lanes side by side 1 struck"]
    and turn_to_amendments(tab).size == 1
}

test "a press on Strike does nothing to a town that another tab has put under it" {
  set_time_limit(120s)
  tab = open_town(two_lanes())
  var elsewhere = two_lanes()
  elsewhere.strike(Pairing(:lane, :lane))
  tab.point_at(css(".strike"), 20.0, 10.0)
  tab.pointer_down()
  store_town(tab, elsewhere, is_heard: each(true, false))
  tab.pointer_up()
  expect saved_town(tab) == elsewhere
  tab.click("Restore lanes side by side")
  expect saved_town(tab).amendments.size == 2
}

test "nothing can be struck in the hamlet, or while they build" {
  tab = open_town(hamlet_from("l l"))
  expect turn_to_customs(tab) == ["Lanes side by side 1"] and tab.count(css(".strike")) == 0
  tab.click("Let the children build")
  expect tab.is_disabled("Strike lanes side by side")
  tab.click("Hurry them")
  tab.click("Strike lanes side by side")
  tab.click("Hand down the card")
  expect tab.is_disabled("Restore lanes side by side")
}

test "the keyboard strikes and restores, keeps its place, and doesn't repeat" {
  tab = open_town(two_lanes())
  tab.press_in(css(".traceable"), "tab")
  tab.key_down("enter")
  tab.key_repeat("enter")
  tab.key_up("enter")
  expect tab.is_focused("Restore lanes side by side")
  tab.press("space")
  expect tab.is_focused("Strike lanes side by side") and turn_to_amendments(tab).size == 2
}

test "a finger can strike a line on a phone" {
  set_time_limit(120s)
  tab = open_phone(Town(), width: 360, height: 740)
  tab.click(Sketch.mill_pond.label)
  build_district(tab, "Let the children build")
  expect tab.has_text(css(".story p"), "strike a custom")
  tab.tap("Strike fields beside windmills")
  expect tab.texts(css(".struck .pairing")) == ["Fields beside windmills"]
  expect not tab.overflows_horizontally(css("html"))
    and not tab.overflows_horizontally(css(".lines"))
}

test "Help explains striking" {
  tab = open_page()
  tab.click("Help")
  expect tab.has_text(css("dialog.help"), "press Strike beside a line of the card")
}
