// One town in several tabs at once.
import test_tabs { css, wait }
import ./player {
  build_district, click_plot, color_of, drag, gap, open_page, open_riddle, saved_town, store_town,
  water,
}
import ./rules/helpers { fill_bare_plots, morningside }
import ./rules/land { Plot }

with test_tabs

test "two tabs build one district between them, and neither can undo the other's work" {
  set_time_limit(120s)
  tab = open_riddle()
  other = open_page()
  tab.click("Let the children build")
  wait(3s)  // This tab lays the first few pieces, and both maps come to rest.
  other.click("Hurry them")
  other.click("Pond")
  click_plot(other, gap, generation: 1)
  expect color_of(tab, gap, generation: 1) == water and tab.is_disabled("Undo")
  expect tab.has_text(css(".story p"), "Nothing fitted on 7 plots")
}

test "a second tab that's left open doesn't take Undo away from the one that's being played" {
  set_time_limit(120s)
  tab = open_riddle()
  hamlet = saved_town(tab)
  open_page().hide()
  tab.click("Let the children build")
  wait(2s)
  expect tab.is_enabled("Undo")
  tab.click("Undo")
  expect saved_town(tab) == hamlet
}

// Two tabs that both built would race to save, and each would clear the other's Undo.
test "whenever another tab opens, one tab builds at the usual pace" {
  set_time_limit(120s)
  tab = open_riddle()
  delay = each(none, some(500ms), some(1500ms))
  if delay is none { open_page().hide() }
  tab.click("Let the children build")
  if delay is some(time) {
    wait(time)
    open_page().hide()
  }

  wait(1s)
  laid = saved_town(tab).ground.size
  wait(4s)
  expect saved_town(tab).ground.size == laid + 20 and tab.is_enabled("Undo")
}

test "a tab that was only watching finishes the district if the other is closed" {
  set_time_limit(120s)
  tab = open_riddle()
  other = open_page()
  tab.click("Let the children build")
  wait(2s)
  tab.close()
  wait(14s)
  expect other.has_text(css(".story p"), "Nothing fitted on 8 plots")

  // It then builds the next district with no more than the usual pause.
  other.click("Hand down the card")
  wait(1s)
  expect saved_town(other).ground.size == 75
}

// A tab misses the other tabs' saves while the browser has it frozen.
test "a tab that missed a correction catches up, and doesn't save over it" {
  set_time_limit(120s)
  tab = open_riddle()
  build_district(tab, "Let the children build")
  var elsewhere = saved_town(tab)
  elsewhere.correct(gap, :pond)
  store_town(tab, elsewhere, is_heard: false)

  each(
    click_plot(tab, morningside, generation: 1),
    tab.click("Hand down the card"),
    tab.click("Undo"),
  )
  expect saved_town(tab) == elsewhere
  expect tab.is_visible("Amendments (1)") and tab.is_disabled("Undo")
}

test "builders in a tab that fell behind don't build over a correction" {
  tab = open_riddle()
  tab.click("Let the children build")
  var elsewhere = saved_town(tab)
  fill_bare_plots(edit elsewhere)
  elsewhere.correct(gap, :pond)
  store_town(tab, elsewhere, is_heard: false)

  each(wait(2s), tab.click("Hurry them"))
  expect saved_town(tab) == elsewhere and tab.is_enabled("Hand down the card")
}

test "a tab that still shows the hamlet can't rearrange it once it has been handed on" {
  tab = open_riddle()
  var elsewhere = saved_town(tab)
  elsewhere.hand_on()
  store_town(tab, elsewhere, is_heard: false)

  each(tab.click("High street"), click_plot(tab, Plot(0, 0)))
  expect saved_town(tab) == elsewhere and tab.is_disabled("Undo")
}

test "a drag that was meant for the hamlet corrects nothing in a town that has moved on" {
  tab = open_riddle()
  var elsewhere = saved_town(tab)
  elsewhere.hand_on()
  fill_bare_plots(edit elsewhere)
  store_town(tab, elsewhere, is_heard: false)

  drag(tab, Plot(-2, -1), Plot(3, -1))
  expect saved_town(tab).amendments == []
}
