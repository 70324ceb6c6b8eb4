test "the seven districts have 37 plots each, and don't overlap" {
  district = each(0..7)
  expect all_plots.count(plot => plot.district() == district) == 37
  expect all_plots.size == 259
}

test "each petal shares seven sides with the hamlet" {
  district = each(1..7)
  petal = all_plots.filter(plot => plot.district() == district)
  expect petal.sum(plot => plot.neighbors().count(other => other.district() == 0)) == 7
}

test "land opens a district at a time" {
  expect Plot(3, 0).is_open_to(0) and Plot(3, 0).is_open_to(4)
  expect not Plot(4, 0).is_open_to(0) and Plot(4, 0).is_open_to(1)
  expect not Plot(20, 0).is_open_to(6)
}

expect Plot(0, 0).is_beside(Plot(1, -1))
expect not Plot(0, 0).is_beside(Plot(1, 1))
expect not Plot(0, 0).is_beside(Plot(0, 0))
