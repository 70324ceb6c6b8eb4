// The first town in README.md, step by step.
import test_tabs { becomes_true, css }
import ./player {
  amendments_of, build_district, click_in_place, click_plot, count_in, note, open_page,
  point_at_plot, slip,
}
import ./rules/helpers { morningside }
import ./rules/land { Plot }

with test_tabs

test "the first town goes as README.md says" {
  set_time_limit(120s)
  tab = open_page()
  tab.click("Bare ground")
  tab.click("Lane")
  for plot in [Plot(0, 0), Plot(1, 0)] { click_plot(tab, plot) }
  expect tab.texts(css(".custom")) == ["Lanes side by side 1"]

  build_district(tab, "Let the children build")
  expect count_in(tab, 0, :lane) == 37 and count_in(tab, 1, :lane) == 37

  tab.click("Pond")
  point_at_plot(tab, morningside, generation: 1)
  expect slip(tab) == ["Lanes beside ponds new"]
  click_in_place(tab)
  expect amendments_of(tab)[0].starts_with("No. 1,")
  expect amendments_of(tab)[0].ends_with("It can go beside lanes.")

  tab.click("Trace")
  click_plot(tab, Plot(9, -3), generation: 1)
  expect note(tab)[1]
    == "Ada, Bram and Clem laid it, remembering a lane beside a lane in Grandmother’s hamlet."

  for _ in 0..5 { build_district(tab, "Hand down the card") }
  tab.click("See the family style")
  tab.click("Save a postcard")
  expect becomes_true(5s, () => tab.downloads().size == 1)
}
