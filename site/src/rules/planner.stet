// Where the builders go next. Any choice would keep the town's rules.
import ./land { Plot }
import ./town { Town }

pub const crew_size = 3

// The children take turns, and each wanders on from their own last piece, along the edge of what
// stands. They don't look ahead on purpose. Builders who did would hardly ever need help.
pub fn next_plot(town: Town, luck: Size) -> Plot? {
  // The builders stop only when their district is full, and never choose a plot that's refused.
  claim (result is none) == not town.is_building()
  claim if result is some(plot) {
    plot.is_open_to(town.generation) and not town.ground.has(plot)
  }

  claim never panics

  if not town.is_building() { return none }
  laid = town.ground.keys()
  last = laid[max(laid.size - crew_size, 0)]
  edge = town.bare_plots().filter(plot => built_sides(town, plot) > 0)
  proof has_edge(town)
  least = try edge.map(plot => reluctance(town, plot, last)).min()
  favorites = edge.filter(plot => reluctance(town, plot, last) == least)
  favorites[luck % favorites.size]
}

// A child likes a short walk and plenty of room, and leaves the awkward gaps for last.
fn reluctance(town: Town, plot: Plot, from: Plot) -> Int {
  plot.distance_to(from) + built_sides(town, plot)
}

fn built_sides(town: Town, plot: Plot) -> Int {
  plot.neighbors().count(other => town.ground.has(other))
}

// While some plots are built on and some are bare, the two have to meet somewhere.
proof fn has_edge(town: Town) {
  require town.is_building()

  claim any plot in town.bare_plots() { built_sides(town, plot) > 0 }

  if any plot in town.bare_plots() { built_sides(town, plot) > 0 } { return }
  example = town.examples.first() else return
  bare = town.bare_plots().first() else return

  // Otherwise the middle would be built on, like the example's plot.
  is_like_the_middle(town, example.plot)

  // But it would also be bare.
  is_like_the_middle(town, bare)
}

// If they met nowhere, the open land would be all built on or all bare.
proof fn is_like_the_middle(town: Town, plot: Plot) {
  require plot.is_open_to(town.generation)
  require every bare in town.bare_plots() { built_sides(town, bare) == 0 }
  decreases plot.distance_to(Plot(0, 0))

  claim town.ground.has(plot) == town.ground.has(Plot(0, 0))

  if plot == Plot(0, 0) { return }
  land.has_way_in(plot, town.generation)
  inner = plot.neighbors().first_where(
    other => other.is_open_to(town.generation)
      and other.distance_to(Plot(0, 0)) < plot.distance_to(Plot(0, 0))
  ) else return
  is_like_the_middle(town, inner)
  prove inner.neighbors().has(plot)
  prove if town.ground.has(plot) { built_sides(town, inner) > 0 }
  prove if town.ground.has(inner) { built_sides(town, plot) > 0 }
}
