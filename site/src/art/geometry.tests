test "a point just inside any corner of a plot is on that plot" (q: i8, r: i8) {
  plot = Plot(q, r)
  for corner in corners { expect plot_under(center_of(plot) + corner * 0.97) == plot }
}

test "just past each side is the neighbor that has its index" {
  side = each(0..6)
  beyond = corners[side].toward(corners[(side + 1) % 6], 0.5) * 1.05
  expect plot_under(beyond) == Plot(0, 0).neighbors()[side]
}
