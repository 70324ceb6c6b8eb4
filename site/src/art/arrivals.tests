import ../rules/sketch { doorstep_plan, hamlet_from }

test "only a new piece springs up, and it ends at its full size" {
  var town = hamlet_from(doorstep_plan)
  var arrivals = Arrivals(town.ground)
  town.lay_out(Plot(0, 0), :well)
  arrivals.notice(town.ground)
  expect arrivals.size_of(Plot(0, 0)) < 0.2 and arrivals.size_of(Plot(1, 0)) == 1.0
  arrivals.advance(0.5)
  expect arrivals.size_of(Plot(0, 0)) == 1.0 and arrivals.progress.is_empty()
}
