// Asking the same builders for another go.
import test_tabs { BrowserTab, css, wait }
import ./player {
  bare, build_district, click_plot, color_of, count_in, drag, gravel, open_page, open_phone,
  open_town, save_of, saved_town, store_town, wait_for_map_to_rest,
}
import ./rules/helpers { hand_down, morningside, nether_end, rebuild, two_lanes }
import ./rules/land { Plot, all_plots }
import ./rules/piece { Piece }
import ./rules/sketch { Sketch }

with test_tabs

fn open_mill_pond() -> BrowserTab {
  tab = open_page()
  tab.click(Sketch.mill_pond.label)
  build_district(tab, "Let the children build")
  tab
}

fn pieces_in(tab: BrowserTab, district: Int) -> List<Piece> {
  ground = saved_town(tab).ground
  all_plots.filter(plot => plot.district() == district).filter_map(plot => ground.get(plot))
}

test "the children lay Morningside afresh, a piece at a time, and the card stays as it was" {
  set_time_limit(120s)
  tab = open_mill_pond()
  card = tab.texts(css(".custom"))
  tab.click("Try again")
  expect pieces_in(tab, 1).is_empty() and color_of(tab, morningside, generation: 1) == bare
  wait(800ms)
  for laid in 1..=3 {
    wait(200ms)
    expect pieces_in(tab, 1).size == laid
  }

  tab.click("Hurry them")
  var layouts = Set.of([pieces_in(tab, 1).map(piece => piece.tile())])
  for _ in 2..=5 {
    build_district(tab, "Try again")
    expect pieces_in(tab, 1).size == 37 and tab.texts(css(".story h2")) == ["The children"]
    layouts.add(pieces_in(tab, 1).map(piece => piece.tile()))
  }

  expect layouts.size > 1 and tab.is_enabled("Hand down the card")
  expect card.size == 17 and tab.texts(css(".custom")) == card and tab.is_visible("Amendments (0)")
}

// Every try at the two lanes ends with the same pieces, but lays them in another order.
test "Undo brings back the town exactly as it was before the try, and Redo the later one" {
  set_time_limit(120s)
  tab = if each(true, false) { open_mill_pond() } else { open_town(two_lanes()) }
  build_district(tab, "Try again")
  earlier = save_of(tab)
  build_district(tab, "Try again")
  later = save_of(tab)
  expect later != earlier
  tab.click("Undo")
  expect save_of(tab) == earlier
  tab.click("Redo")
  expect save_of(tab) == later

  tab.click("Try again")
  wait(2s)
  tab.click("Undo")
  wait(2s)
  expect save_of(tab) == later
}

test "the children also clear the plots that Grandmother left bare" {
  set_time_limit(120s)
  tab = open_town(two_lanes())
  tab.click("Try again")
  plots = saved_town(tab).bare_plots()
  expect plots.size == 72 and plots.count(plot => plot.district() == 0) == 35
  tab.click("Hurry them")
  expect count_in(tab, 0, :lane) + count_in(tab, 1, :lane) == 74
  tab.click(css(".traceable"))
  expect tab.texts(css(".note p"))
    == ["You set 1 example of this custom. It has inspired 72 pieces."]
}

test "a strike or a restoring waits for the next generation, however often these try" {
  set_time_limit(120s)
  tab = open_town(two_lanes())
  tab.click("Strike lanes side by side")
  build_district(tab, "Try again")
  expect count_in(tab, 0, :lane) + count_in(tab, 1, :lane) == 74
  expect tab.texts(css(".custom")) == ["Lanes side by side 1 struck"]
  expect tab.is_visible("Amendments (1)")

  build_district(tab, "Hand down the card")
  expect count_in(tab, 2, none) == 37
  tab.click("Restore lanes side by side")
  tab.click("Try again")
  expect pieces_in(tab, 2).is_empty()
  tab.click("Hurry them")
  expect count_in(tab, 2, none) == 37
  expect tab.has_text(css(".story p"), "37 plots, so they left greens and ask for your help.")

  tab.click("Trace")
  for (plot, excuse) in [
    (Plot(0, 4), "would have built here, but you had struck “Lanes side by side”."),
    (nether_end, "had nothing to copy, since every custom was struck."),
  ] {
    wait_for_map_to_rest()
    click_plot(tab, plot, generation: 2)
    expect tab.texts(css(".note p")) == ["Dot, Ezra and Fern {excuse}"]
  }

  build_district(tab, "Hand down the card")
  expect count_in(tab, 3, :lane) == 37
}

test "after a reload they carry on with their try, and the older districts are as they were" {
  set_time_limit(120s)
  tab = open_mill_pond()
  build_district(tab, "Hand down the card")
  older = pieces_in(tab, 0) + pieces_in(tab, 1)
  if each(false, true) { tab.click("Strike fields beside windmills") }
  tab.click("Try again")
  wait(3s)  // They lay about a third of the district.
  tab.reload()
  expect 0 < pieces_in(tab, 2).size < 37 and tab.is_enabled("Hurry them")
  wait(8s)
  expect tab.has_text(css(".story p"), "have finished Nether End") and pieces_in(tab, 2).size == 37
  expect pieces_in(tab, 0) + pieces_in(tab, 1) == older
}

test "every generation can try again once it's done, and a double click is one try" {
  set_time_limit(120s)
  tab = open_page()
  tab.click(Sketch.mill_pond.label)
  expect not tab.is_visible("Try again")
  tab.click("Let the children build")
  expect tab.is_disabled("Try again")
  tab.click("Hurry them")
  before = save_of(tab)
  tab.double_click("Try again")
  expect pieces_in(tab, 1).is_empty() and tab.is_disabled("Try again")
  tab.click("Undo")
  expect save_of(tab) == before

  for _ in 2..=6 { build_district(tab, "Hand down the card") }
  tab.click("Try again")
  expect saved_town(tab).ground.size == 222 and tab.is_disabled("See the family style")
  tab.click("Hurry them")
  tab.click("See the family style")
  expect saved_town(tab).is_finished() and not tab.is_visible("Try again")
}

test "a correction stays through a try, and they ask for help beside a tile that's new to them" {
  set_time_limit(120s)
  var town = two_lanes()
  town.correct(morningside, :pond)
  tab = open_town(town)
  build_district(tab, "Try again")
  expect saved_town(tab).ground[morningside].work == :placed(:pond)
  expect tab.has_text(css(".story p"), "Nothing fitted on 6 plots")
  expect tab.texts(css(".amendment .sr-only")) == ["No, dear. A pond here, not a lane."]
  tab.click("Undo")
  expect saved_town(tab) == town
}

test "with every plot of theirs corrected, a try changes nothing, and is no step of Undo" {
  set_time_limit(120s)
  var town = two_lanes()
  hand_down(edit town)
  for plot in all_plots.filter(it => it.district() == 2) { town.correct(plot, :pond) }
  tab = open_town(town)
  tab.click("Try again")
  expect saved_town(tab) == town and tab.is_disabled("Undo")
}

test "a note closes when the pieces go, and doesn't come back with the new ones" {
  set_time_limit(120s)
  tab = open_mill_pond()
  tab.click("Trace")
  line = css(".traceable", showing: "Ponds side by side")
  each(click_plot(tab, morningside, generation: 1), tab.click(line))
  expect tab.count(css(".note")) == 1
  tab.click("Try again")
  expect tab.count(css(".note")) == 0
  tab.click("Hurry them")
  expect tab.count(css(".note")) == 0
}

test "a note closes when Undo, Redo or another tab puts a different try in place" {
  set_time_limit(120s)
  tab = open_mill_pond()
  var elsewhere = saved_town(tab)
  rebuild(edit elsewhere)
  build_district(tab, "Try again")
  tab.click("Trace")
  for step in ["Undo", "Redo", "another tab"] {
    click_plot(tab, morningside, generation: 1)
    expect tab.count(css(".note")) == 1
    if step == "another tab" { store_town(tab, elsewhere) } else { tab.click(step) }

    expect tab.count(css(".note")) == 0
    wait_for_map_to_rest()
  }
}

test "a note that's opened during a try stays open, and counts only the pieces that stand" {
  set_time_limit(120s)
  tab = open_town(two_lanes())
  tab.click("Try again")
  tab.click(css(".traceable"))
  expect tab.has_text(css(".note p"), "Nobody has copied it.")
  wait(1200ms)
  expect tab.has_text(css(".note p"), "It has inspired 2 pieces.")
  tab.click("Hurry them")
  expect tab.has_text(css(".note p"), "It has inspired 72 pieces.")
}

test "another tab watches a try, and can't undo it" {
  set_time_limit(120s)
  tab = open_town(two_lanes())
  other = open_page()
  other.click("Strike lanes side by side")
  before = save_of(tab)
  tab.click("Try again")
  wait(2s)
  expect saved_town(tab).ground.size == 2 + 6
  expect other.is_disabled("Try again") and other.is_disabled("Undo")
  tab.click("Undo")
  expect save_of(tab) == before and other.is_enabled("Try again")
}

test "a tab that missed the card being handed down doesn't clear the next district" {
  tab = open_town(two_lanes())
  var elsewhere = two_lanes()
  hand_down(edit elsewhere)
  store_town(tab, elsewhere, is_heard: false)
  tab.click("Try again")
  expect saved_town(tab) == elsewhere and tab.is_disabled("Undo")
}

test "the keyboard tries again, keeps its place, and doesn't repeat" {
  set_time_limit(120s)
  tab = open_town(two_lanes())
  before = save_of(tab)
  tab.press_in("Hand down the card", "tab")
  tab.key_down("enter")
  expect pieces_in(tab, 1).is_empty() and tab.is_focused("Try again")
  wait(16s)
  tab.key_repeat("enter")
  tab.key_up("enter")
  expect pieces_in(tab, 1).size == 37

  tab.press("space")
  wait(1s)
  tab.press("space")
  expect saved_town(tab).ground.size == 2 + 1
  for key in ["shift+tab", "enter", "tab"] { tab.press(key) }
  expect pieces_in(tab, 1).size == 37 and tab.is_focused("Try again")
  for _ in 0..2 { tab.press("ctrl+z") }
  expect save_of(tab) == before
}

test "a try brings its district back into view" {
  set_time_limit(120s)
  tab = open_town(two_lanes())
  wait_for_map_to_rest()
  drag(tab, Plot(0, 0), morningside, generation: 1)
  expect color_of(tab, Plot(-2, 0), generation: 1) != gravel
  build_district(tab, "Try again")
  expect color_of(tab, Plot(-2, 0), generation: 1) == gravel
}

test "a finger can try again on a phone, where the buttons fit and the map comes into sight" {
  set_time_limit(120s)
  var town = two_lanes()
  for _ in 1..each(1, 6) { hand_down(edit town) }
  tab = open_phone(town, width: 320, height: 600)
  expect not tab.overflows_horizontally(css("html"))
    and not tab.overflows_horizontally(css(".onward"))
  tab.tap("Try again")
  wait(1s)
  expect saved_town(tab).is_building() and tab.bounding_box(css(".map")).y >= 0.0
}

test "Help explains trying again" {
  tab = open_page()
  tab.click("Help")
  expect tab.has_text(css("dialog.help"), "press Try again")
}
