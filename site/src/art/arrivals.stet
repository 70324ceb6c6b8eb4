// New pieces spring up from the ground. This keeps track of how far each has got.
import ../rules/ground { Ground }
import ../rules/land { Plot }

const seconds_to_rise = 0.4

pub type Arrivals { known: Ground, progress: Map<Plot, F64> = Map() }

pub fn Arrivals.new(ground: Ground) -> Arrivals { Arrivals { known: ground } }

pub fn Arrivals.notice(edit self, ground: Ground) {
  for plot, piece in ground {
    if @known.get(plot) != piece { @progress[plot] = 0.0 }
  }

  @progress.retain((plot, _) => ground.has(plot))
  @known = ground
}

pub fn Arrivals.advance(edit self, seconds: F64) {
  for _, edit share in @progress { share += seconds / seconds_to_rise }
  @progress.retain((_, share) => share < 1.0)
}

// Lists the plots whose pieces are still rising, from north to south.
pub fn Arrivals.rising(self) -> List<Plot> { @progress.keys().sorted_by(plot => plot.r) }

// A piece overshoots its full size a little before it settles.
pub fn Arrivals.size_of(self, plot: Plot) -> F64 {
  left = 1.0 - (@progress.get(plot) else 1.0)
  1.0 + left * left * (1.7 - 2.6 * left)
}
