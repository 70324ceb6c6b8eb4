// Where the builders go next. Any choice would keep the town's rules.
import ./land { Plot }
import ./town { Town }

pub const crew_size = 3

// The children take turns, and each wanders on from their own last piece, along the edge of what
// stands. They don't look ahead on purpose. Builders who did would hardly ever need help.
pub fn next_plot(town: Town, luck: Size) -> Plot? {
  if not town.is_building() { return none }
  laid = town.ground.keys()
  last = laid[max(laid.size - crew_size, 0)]
  edge = town.bare_plots().filter(plot => built_sides(town, plot) > 0)
  least = try edge.map(plot => reluctance(town, plot, last)).min()
  favorites = edge.filter(plot => reluctance(town, plot, last) == least)
  favorites[luck % favorites.size]
}

// A child likes a short walk and plenty of room, and leaves the awkward gaps for last.
fn reluctance(town: Town, plot: Plot, from: Plot) -> Int {
  plot.distance_to(from) + built_sides(town, plot)
}

fn built_sides(town: Town, plot: Plot) -> Int {
  plot.neighbors().count(other => town.ground.has(other))
}
