import test_tabs { css, wait }
import ./player {
  bare, build_district, click_plot, color_of, gravel, open_page, open_riddle, open_town, saved_town,
}
import ./rules/customs { Example }
import ./rules/helpers { fill_bare_plots }
import ./rules/land { Plot, all_plots }
import ./rules/sketch { Sketch, hamlet_from }
import ./rules/tile { Tile }
import ./words

with test_tabs

test "the children can't start until they have a pairing to study" {
  tab = open_page()
  tab.click("Bare ground")
  click_plot(tab, Plot(0, 0))
  expect tab.is_disabled("Let the children build")
  click_plot(tab, Plot(1, 0))
  expect tab.is_enabled("Let the children build")
}

test "the children build a piece at a time, and only what they were shown" {
  set_time_limit(120s)
  tab = open_page()
  tab.click("Bare ground")
  tab.click("Lane")
  for plot in [Plot(2, 0), Plot(3, 0)] { click_plot(tab, plot) }
  tab.click("Let the children build")
  samples = all_plots.filter(plot => plot.is_open_to(1) and plot.r % 3 == 0)
  wait(5s)
  expect 0 < samples.count(plot => color_of(tab, plot, generation: 1) == bare) < samples.size
  expect tab.is_disabled("Hand down the card") and tab.count(css(".custom.in-use")) == 1
  wait(20s)
  expect tab.count(css(".custom.in-use")) == 0
  expect samples.all(plot => color_of(tab, plot, generation: 1) == gravel)
  expect tab.has_text(css(".story p"), "They found something for every plot.")
  expect tab.texts(css(".custom")) == ["Lanes side by side 1"]
}

fn line_of(example: Example) -> Text { words.pairing(example.pairing()) }

test "each piece is laid by itself, while the card marks the custom that it copies" {
  tab = open_town(hamlet_from(Sketch.mill_pond.plan))
  tab.click("Let the children build")
  wait(800ms)
  var marked = Set<List<Text>>()
  for laid in 1..=8 {
    wait(200ms)
    pieces = saved_town(tab).ground.values()
    expect pieces.size == 37 + laid
    line = tab.texts(css(".custom.in-use .pairing"))
    marked.add(line)
    expect line
      == if pieces.last()?.work is some(:built(idea)) { [line_of(idea.example)] } else { [] }
  }

  expect marked.size > 1
}

test "while a generation studies the card, it doesn't mark what the last one had in mind" {
  var town = hamlet_from("l l")
  for _ in 1..=each(1, 5) {
    town.hand_on()
    fill_bare_plots(edit town)
  }

  tab = open_town(town)
  tab.click("Hand down the card")
  wait(800ms)
  expect tab.count(css(".custom.in-use")) == 0
  wait(200ms)
  expect tab.count(css(".custom.in-use")) == 1
}

// This has a beside a 15 times, a beside b 4 times, and b beside b once. So whatever its neighbors
// are, about four new tiles in five should be an a.
const lopsided_plan = """
     a a a a
    a a a a a
   . . . . . .
  . . . . . . .
   a b a b a .
    . . . . .
     b b . .
  """

test "on the page, the builders favor the commoner pairings, and still use the rarer ones" {
  set_time_limit(120s)

  // Cottages come first in the hat and ponds last, so neither end of it is right both times.
  (common, a, b) = each((Tile.cottage, "c", "p"), (Tile.pond, "p", "c"))
  tab = open_town(hamlet_from(lopsided_plan.replace("a", a).replace("b", b)))
  tab.click("Let the children build")
  if each(true, false) { tab.click("Hurry them") } else { wait(20s) }

  built = saved_town(tab).ground.values().filter(piece => not piece.is_players())
  expect built.size == 58

  // A fair draw gives 46, give or take 3. One that ignored the tallies would give 29.
  expect 36 <= built.count(piece => piece.tile() == common) <= 55
}

test "a double click skips no generation" {
  tab = open_page()
  build_district(tab, "Let the children build")
  tab.double_click("Hand down the card")
  tab.double_click("Hurry them")
  expect tab.texts(css(".story h2")) == ["The grandchildren"]
}

test "the story ends after six generations" {
  set_time_limit(120s)
  tab = open_riddle()
  build_district(tab, "Let the children build")
  for generation in 2..=6 {
    build_district(tab, "Hand down the card")
    expect tab.texts(css("[aria-current=step]")) == ["{generation}"]
  }

  tab.click("See the family style")
  expect tab.texts(css(".story h2")) == ["The Plain Pond Style"]
}
