import ../rules/land { all_plots }

test "the arrow keys can reach every plot of the family's land" {
  generation = each(0..=7)
  var reached: List<Plot> = [district_centers.get(generation) else Plot(0, 0)], at = 0
  while reached.get(at) is some(plot) {
    for key in ["ArrowLeft", "ArrowRight", "ArrowUp", "ArrowDown"] {
      next = step_from(plot, key)
      if next.is_open_to(generation) and not reached.has(next) { reached.push(next) }
    }

    at += 1
  }

  expect reached.size == all_plots.count(plot => plot.is_open_to(generation))
}
