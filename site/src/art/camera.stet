// Which part of the picture is on the screen.
import ../rules/land { Plot, all_plots }
import ../rules/town { last_generation }
import ./geometry { Point, center_of }

pub const closest_scale = 2.5

// `size` is the screen's, in pixels, and `scale` is how many of those there are to a unit.
pub data Camera { center: Point, scale: F64, size: Point }

// Frames these plots, with room round them for roofs and a little countryside.
pub fn Camera.framing(plots: [Plot], size: Point) -> Camera {
  xs = plots.map(plot => center_of(plot).x)
  ys = plots.map(plot => center_of(plot).y)
  low = Point(xs.min() else 0.0, ys.min() else 0.0) - Point(70.0, 130.0)
  high = Point(xs.max() else 0.0, ys.max() else 0.0) + Point(70.0, 110.0)
  scale = min(size.x / (high.x - low.x), size.y / (high.y - low.y))
  Camera { center: low.toward(high, 0.5), scale, size }
}

// Frames a generation's district together with the hamlet, or the whole town once it's finished.
pub fn Camera.for_generation(generation: Int, size: Point) -> Camera {
  if generation > last_generation { return Camera.framing(all_plots, size) }
  Camera.framing(
    all_plots.filter(plot => plot.district() == generation or plot.district() == 0),
    size,
  )
}

// Goes a share of the way to the goal, or all of it once what's left is too little to see.
pub fn Camera.toward(self, goal: Camera, share: F64) -> Camera {
  center = @center.toward(goal.center, share)
  scale = @scale + (goal.scale - @scale) * share
  has_arrived = (goal.center - center).length() < 1.0 and (goal.scale - scale).abs() < 0.001
  if has_arrived { goal } else { Camera { ..goal, center, scale } }
}

// Drags the picture by `shift` so that it ends at `pixel`, and grows it about there. The camera
// goes no further out than `widest`, and its center stays within that view.
pub fn Camera.moved(self, pixel: Point, shift: Point, growth: F64, widest: Camera) -> Camera {
  scale = max(min(@scale * growth, closest_scale), widest.scale)
  center = @to_picture(pixel - shift) - (pixel - @size / 2.0) / scale
  (low, high) = (widest.to_picture(Point(0.0, 0.0)), widest.to_picture(widest.size))
  Camera {
    ..self,
    scale,
    center: Point(center.x.clamp(low.x, high.x), center.y.clamp(low.y, high.y)),
  }
}

pub fn Camera.to_screen(self, point: Point) -> Point { (point - @center) * @scale + @size / 2.0 }

pub fn Camera.to_picture(self, pixel: Point) -> Point { (pixel - @size / 2.0) / @scale + @center }

// Whether anything that stands on this plot could be on the screen.
pub fn Camera.sees(self, plot: Plot) -> Bool { @reaches(plot, 110.0) }

pub fn Camera.shows_whole(self, plot: Plot) -> Bool { @reaches(plot, -50.0) }

fn Camera.reaches(self, plot: Plot, margin: F64) -> Bool {
  offset = center_of(plot) - @center
  reach = @size / (2.0 * @scale)
  offset.x.abs() < reach.x + margin and offset.y.abs() < reach.y + margin
}
