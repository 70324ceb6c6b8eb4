import test_tabs { css, role, wait }
import ./player {
  build_district, click_plot, first_card, note, open_town, save_of, saved_town, turn_card_to,
  wait_for_map_to_rest,
}
import ./rules/helpers { fill_bare_plots, grown, hand_down, morningside, rebuild, two_lanes }
import ./rules/land { Plot }
import ./rules/pairing { Pairing }
import ./rules/sketch { Sketch, doorstep_plan, hamlet_from }
import ./rules/trace { threads_of }
import ./rules/town { Town }

with test_tabs

// Grandmother's two orchards have a pond on one side and two fields on the other. These builders
// always draw the first idea in the hat, which is an orchard.
fn finished_town() -> Town {
  var town = Town()
  town.lay_out(Plot(0, 0), :orchard)
  town.lay_out(Plot(1, 0), :orchard)
  town.lay_out(Plot(-1, 0), :field)
  town.lay_out(Plot(0, -1), :field)
  town.lay_out(Plot(2, 0), :pond)
  for _ in 1..=6 {
    town.hand_on()
    fill_bare_plots(edit town)
  }

  town.hand_on()
  town
}

test "the finished town's style and figures are its own" {
  tab = open_town(finished_town())
  expect tab.texts(css(".story h2")) == ["The Orchard and Field Style"]
  expect tab.texts(css(".legend span")) == ["256 orchards", "2 fields", "1 pond"]
  expect tab.count(css(`.bar[aria-label="34 orchards, 2 fields, 1 pond"]`)) == 1
  expect tab.count(css(`.bar[aria-label="37 orchards"]`)) == 6
  expect tab.texts(css(".motto .sr-only")) == ["When in doubt, orchards side by side."]
  expect tab.texts(css(".heirloom")) == ["Your most copied tile An orchard in the hamlet"]
}

test "the motto's count is the number of tiles that copied it" {
  town = finished_town()
  copies = town.ground.count(
    (_, piece) => piece.work is :built(idea) and idea.example.tile == idea.example.neighbor
  )
  tab = open_town(town)
  expect tab.texts(css(".motto small")) == ["The family motto, followed {copies} times"]
  tab.click(css(".motto button"))
  expect tab.has_text(css(".note"), "It has inspired {copies} pieces.")
}

test "in the finished town, a click traces the farthest corner and changes nothing" {
  tab = open_town(finished_town())
  before = save_of(tab)
  wait_for_map_to_rest()
  click_plot(tab, Plot(7, -10), generation: 7)
  expect tab.texts(css(".note p")) == [
    "Pip, Quill and Rosa laid it, remembering an orchard beside an orchard in Grandmother’s hamlet.",
  ]
  expect save_of(tab) == before
}

test "the postcard is a PNG of the same size on any screen" {
  tab = open_town(finished_town())
  tab.resize(390, 800, pixel_ratio: 3.0)
  tab.click("Save a postcard")
  expect test_tabs.becomes_true(5s, () => tab.downloads().size == 1)
  picture = tab.downloads()[0].body
  expect picture[1..4] == "PNG".bytes and picture.be32(16) == 2100 and picture.be32(20) == 1760
}

test "a district's figures can be seen from the keyboard" {
  set_time_limit(120s)
  tab = open_town(finished_town())
  tab.press_in(css(".heirloom button"), "tab")
  wait(1s)
  expect tab.texts(role(:tooltip)) == ["34 orchards, 2 fields, 1 pond"]
}

test "whatever has a tooltip can take the focus, on each side of the card" {
  set_time_limit(120s)
  tab = open_town(finished_town())
  for side in ["Style", "Customs", "Amendments"] {
    turn_card_to(tab, side)
    expect tab.count(css("[data-tip]")) > 0
    expect tab.count(css(`[data-tip]:not(button, [tabindex="0"])`)) == 0
  }
}

test "once Mill pond's windmills are struck, none is built again, and the family style says so" {
  set_time_limit(120s)
  tab = open_town(hamlet_from(Sketch.mill_pond.plan))
  build_district(tab, "Let the children build")
  lines = [
    "Fields beside windmills", "Ponds beside windmills", "Lanes beside windmills",
    "Gardens beside windmills", "Windmills side by side",
  ]

  for line in lines { tab.click("Strike {line.lower_ascii()}") }
  for _ in 2..=6 { build_district(tab, "Hand down the card") }
  tab.click("See the family style")
  expect not saved_town(tab).ground
    .any((plot, piece) => piece.tile() == :windmill and not plot.is_open_to(1))
  expect tab.texts(css(".struck-custom"))
    == lines.map(line => "Struck in the children’s time {line}")
  tab.click(css(".struck-custom button", showing: "Ponds beside windmills"))
  expect tab.texts(css(".note h3")) == ["Ponds beside windmills"]
}

test "with its only custom struck, the town has no motto, and the line can be traced but not restored" {
  set_time_limit(120s)
  var town = two_lanes()
  town.strike(Pairing(:lane, :lane))
  tab = open_town(grown(town, 1))
  expect saved_town(tab).ground.count((_, piece) => piece.is_green()) == 185
  expect tab.count(css(".motto")) == 0
  tab.click(css(".struck-custom button"))
  expect tab.has_text(css(".note"), "It has inspired 72 pieces.")
  tab.click("Customs (1)")
  expect tab.texts(css(".custom")) == ["Lanes side by side 1 struck"]
    and tab.count(css(".strike")) == 0
}

test "the motto passes over a struck custom, which is listed by its last strike" {
  set_time_limit(120s)
  var town = two_lanes()
  (lanes, ponds) = (Pairing(:lane, :lane), Pairing(:lane, :pond))
  town.correct(morningside, :pond)
  town.strike(lanes)
  town.strike(ponds)
  hand_down(edit town)
  town.restore(lanes)
  for _ in 3..=5 { hand_down(edit town) }
  town.restore(ponds)
  hand_down(edit town)
  town.strike(lanes)
  town.hand_on()
  copies = threads_of(town.ground, :custom(ponds)).size
  expect 1 < copies <= 37

  tab = open_town(town)
  expect tab.texts(css(".motto"))
    == ["The family motto, followed {copies} times When in doubt, lanes beside ponds."]
  expect tab.texts(css(".struck-custom"))
    == ["Struck in the sixth generation’s time Lanes side by side"]
}

test "the family style counts nothing from a try that was cleared" {
  set_time_limit(120s)
  var town = two_lanes()
  rebuild(edit town)
  for _ in 2..=6 { hand_down(edit town) }
  tab = open_town(town)
  build_district(tab, "Try again")
  tab.click("See the family style")
  expect tab.texts(css(".legend span")) == ["259 lanes"]
  expect tab.texts(css(".motto small")) == ["The family motto, followed 257 times"]
}

test "two lanes end as the Wandering Lane Style, with a postcard, and a way to build another" {
  set_time_limit(120s)
  tab = open_town(two_lanes())
  for _ in 2..=6 { build_district(tab, "Hand down the card") }
  tab.click("See the family style")
  finished = saved_town(tab)
  expect tab.texts(css(".story h2")) == ["The Wandering Lane Style"]
  tab.click(css(".traceable", showing: "Your most copied tile"))
  expect note(tab)
    == ["A lane in the hamlet", "You placed it yourself. It has inspired 257 pieces."]

  tab.click("Save a postcard")
  expect test_tabs.becomes_true(5s, () => tab.downloads().size == 1)
  expect tab.downloads()[0].name == "the-way-grandmother-built.png"

  tab.click("Build another")
  expect tab.is_visible("Start a new town?")
  tab.click("Cancel")
  expect saved_town(tab) == finished
  tab.click("Build another")
  tab.click("Start again")
  expect tab.texts(css(".story h2")) == ["Grandmother’s hamlet"]
  expect saved_town(tab) == hamlet_from(doorstep_plan) and tab.texts(css(".custom")) == first_card
  tab.click("Undo")
  expect saved_town(tab) == finished and tab.texts(css(".story h2")) == ["The Wandering Lane Style"]
}
