// The land is a flower of seven districts, each of 37 six-sided plots. Grandmother's hamlet is in
// the middle, and each of the six generations after her has a petal.
import json { Json }

pub const district_radius = 3

// These are axial coordinates: q grows to the east, and r to the southeast.
pub data Plot { q: i32, r: i32 }
pub Plot is Json

pub fn Plot.new(q: Int, r: Int) -> Plot { Plot { q: i32(q), r: i32(r) } }

// The hamlet comes first, and then the petals, clockwise from the east.
pub const district_centers: List<Plot> = [
  Plot(0, 0), Plot(7, -3), Plot(3, 4), Plot(-4, 7), Plot(-7, 3), Plot(-3, -4), Plot(4, -7),
]

pub const all_plots: List<Plot> = plots_within(10).filter(plot => plot.district() is not none)

// Lists the plots near the middle of the land, a row at a time from the north.
pub fn plots_within(radius: Int) -> List<Plot> {
  var plots = List<Plot>()
  for r in -radius..=radius {
    for q in -radius..=radius {
      if Plot(q, r).distance_to(Plot(0, 0)) <= radius { plots.push(Plot(q, r)) }
    }
  }

  plots
}

pub fn Plot.distance_to(self, other: Plot) -> Int {
  (across, down) = (Int(other.q) - @q, Int(other.r) - @r)
  max(max(across.abs(), down.abs()), (across + down).abs())
}

pub fn Plot.is_beside(self, other: Plot) -> Bool { @distance_to(other) == 1 }

// Lists the six plots that share a side with this one, clockwise from the east.
pub fn Plot.neighbors(self) -> List<Plot> {
  claim every other: Plot { result.has(other) == @is_beside(other) }
  claim result.size == 6 and result.all_distinct(other => other)

  [
    Plot(@q + 1, @r), Plot(@q, @r + 1), Plot(@q - 1, @r + 1),
    Plot(@q - 1, @r), Plot(@q, @r - 1), Plot(@q + 1, @r - 1),
  ]
}

// Returns none for a plot in the countryside, where nobody builds.
pub fn Plot.district(self) -> Int? {
  district_centers.find_where(center => @distance_to(center) <= district_radius)
}

// A generation may work in its own district, and in those of the generations before it.
pub fn Plot.is_open_to(self, generation: Int) -> Bool {
  @district() is some(district) and district <= generation
}

// This tells the proof below where to look in all_plots, for each q and r from -10 to 10.
const positions: List<Int> =
  List.filled_by(441, at => all_plots.find(Plot(at % 21 - 10, at / 21 - 10)) else -1)

pub proof fn all_plots_are_listed(plot: Plot) {
  claim all_plots.has(plot) == (plot.district() is not none)

  if plot.district() is none { return }
  prove -10 <= plot.q <= 10 and -10 <= plot.r <= 10
  at = positions[(plot.r + 10) * 21 + plot.q + 10]
  prove 0 <= at < all_plots.size and all_plots[at] == plot by { cases plot.r, plot.q }
}

// The open land is all of a piece, since each plot has a neighbor that's nearer the middle.
pub proof fn has_way_in(plot: Plot, generation: Int) {
  require plot.is_open_to(generation), plot != Plot(0, 0)

  claim any other in plot.neighbors() {
    other.is_open_to(generation) and other.distance_to(Plot(0, 0)) < plot.distance_to(Plot(0, 0))
  }
}
