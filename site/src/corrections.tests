import test_tabs { BrowserTab, css, wait }
import ./art/geometry { Point }
import ./player {
  amendments_of, build_district, click_plot, color_at, color_of, gap, gravel, long_grass,
  open_riddle, pixel_of, water,
}
import ./rules/helpers { morningside }
import ./rules/land { Plot }

with test_tabs

test "filling a green writes an amendment, and adds its pairings to the card" {
  tab = open_riddle()
  build_district(tab, "Let the children build")
  expect tab.has_text(css(".story p"), "Nothing fitted on 8 plots")
  expect color_of(tab, gap, generation: 1) == long_grass

  tab.click("Pond")
  click_plot(tab, gap, generation: 1)
  expect color_of(tab, gap, generation: 1) == water
  expect tab.has_text(css(".story p"), "Nothing fitted on 7 plots")
  expect amendments_of(tab) == [
    "No. 1, to Ada, Bram and Clem When nothing fits, try a pond. It can go beside lanes and ponds.",
  ]

  build_district(tab, "Hand down the card")
  expect tab.texts(css(".custom"))
    == ["Lanes side by side 49", "Lanes beside ponds 3", "Ponds side by side 2"]
}

test "a correction that would change the player's tile, or nothing at all, is refused" {
  set_time_limit(120s)
  tab = open_riddle()
  build_district(tab, "Let the children build")
  tab.click("Lane")
  click_plot(tab, morningside, generation: 1)
  expect tab.is_visible("That’s a lane already.")

  tab.click("Pond")
  click_plot(tab, morningside, generation: 1)
  tab.click("Lane")
  plot = each(morningside, Plot(0, 0))
  click_plot(tab, plot, generation: 1)
  expect tab.is_visible("You placed that one yourself, so it stays for good.")
  expect color_of(tab, plot, generation: 1) == water
  expect tab.count(css(".amendment")) == 1
}

test "the player is asked to wait while the children build" {
  tab = open_riddle()
  tab.click("Let the children build")
  wait(3s)  // The map comes to rest, and the children are far from done.
  tab.click("Pond")
  click_plot(tab, morningside, generation: 1)
  expect tab.is_visible("Let them finish first, or hurry them along.")
  tab.click("Hurry them")
  expect color_of(tab, morningside, generation: 1) == gravel
}

test "a question hangs over a green until it's answered" {
  tab = open_riddle()
  build_district(tab, "Let the children build")
  bubble = pixel_of(tab, gap, generation: 1) + Point(-9.0, -20.0)
  expect color_at(tab, "#overlay", bubble) == "fffdf4"
  click_plot(tab, gap, generation: 1)
  wait(1s)
  expect color_at(tab, "#overlay", bubble) != "fffdf4"
}

test "once every green is filled, the story doesn't say that the children managed alone" {
  set_time_limit(120s)
  tab = open_riddle()
  build_district(tab, "Let the children build")
  for (q, r) in [(0, -1), (1, -1), (2, -1), (-1, 0), (-1, 1), (0, 1), (1, 1)] {
    click_plot(tab, Plot(q, r), generation: 1)
  }

  expect tab.has_text(css(".story p"), "Nothing fitted on one plot")
  click_plot(tab, gap, generation: 1)
  expect tab.has_text(css(".story p"), "They have copied your advice onto the card")
}

test "amendments are numbered in order, with the newest on top" {
  tab = open_riddle()
  build_district(tab, "Let the children build")
  click_plot(tab, gap, generation: 1)
  build_district(tab, "Hand down the card")

  // Seven greens are left, but they aren't this generation's to ask about.
  expect tab.has_text(css(".story p"), "They found something for every plot.")
  click_plot(tab, Plot(-1, 0), generation: 2)
  expect tab.texts(css(".amendment small"))
    == ["No. 2, to Dot, Ezra and Fern", "No. 1, to Ada, Bram and Clem"]
}

// Looks for blue thread along the western side of a plot.
fn is_stitched(tab: BrowserTab, plot: Plot) -> Bool {
  side = pixel_of(tab, plot, 1).toward(pixel_of(tab, Plot(plot.q - 1, plot.r), 1), 0.5)
  [0.0, 2.0, 4.0, 6.0].any(down => {
    color = tab.color_at(css("#town"), side.x, side.y + down)
    color.b > color.r + 20
  })
}

test "a correction is stitched down, and the builders' work isn't" {
  tab = open_riddle()
  build_district(tab, "Let the children build")
  expect not is_stitched(tab, Plot(7, -6))
  click_plot(tab, Plot(7, -6), generation: 1)
  expect is_stitched(tab, Plot(7, -6))
}
