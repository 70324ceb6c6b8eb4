// Where the map is looking.
import extra/gestures { Motion }
import ../art/camera { Camera, closest_scale }
import ../art/geometry { Point, center_of, plot_under }
import ../rules/land { Plot, all_plots }
import ./game
import ./inquiry

var size = Point(800.0, 600.0)

// The camera follows the story, until the player or a trace has it look elsewhere.
var chosen: Camera? = none

live goal = @chosen else Camera.for_generation(game.town.generation, @size)
live widest = Camera.framing(all_plots.filter(plot => plot.is_open_to(game.town.generation)), @size)

pub var camera = @goal
pub live can_zoom_in = @goal.scale < closest_scale
pub live can_zoom_out = @goal != @widest

task follow_story {
  restart on game.town.generation

  return_to_story()
}

task follow_trace {
  restart on inquiry.subject

  if not inquiry.plots.all(plot => @goal.shows_whole(plot)) { @chosen = @widest }
}

pub fn return_to_story() { @chosen = none }

pub fn resize(width: F64, height: F64) {
  @size = Point(max(width, 1.0), max(height, 1.0))
  @chosen = none
  @camera.size = @size
}

pub fn glide(seconds: F64) {
  if @camera != @goal {
    @camera = @camera.toward(@goal, 1.0 - (-4.0 * seconds).exp())
  }
}

pub fn skip_glide() { @camera = @goal }

// The map stays under the fingers, so it doesn't glide.
pub fn follow(motion: Motion) {
  moved =
    @camera.moved(Point(motion.x, motion.y), Point(motion.dx, motion.dy), motion.scale, @widest)
  @chosen = moved
  @camera = moved
}

// A factor of 0 zooms all the way out.
pub fn zoom(factor: F64) {
  closer = @goal.moved(@size / 2.0, Point(0.0, 0.0), factor, @widest)
  @chosen = if closer.scale > @widest.scale { closer } else { @widest }
}

pub fn bring_into_view(plot: Plot) {
  if not @goal.shows_whole(plot) { @chosen = Camera { ..@goal, center: center_of(plot) } }
}

// Returns none beyond the map's edge, where a drag can go but the player can't see.
pub fn plot_at(pixel: Point) -> Plot? {
  if not (0.0 <= pixel.x <= @size.x and 0.0 <= pixel.y <= @size.y) { return none }
  plot_under(@camera.to_picture(pixel))
}
