// Where the map is looking.
import ../art/camera { Camera }
import ../art/geometry { Point, plot_under }
import ../rules/land { Plot }
import ./game

var size = Point(800.0, 600.0)

live goal = Camera.for_generation(game.town.generation, @size)

pub var camera = @goal

pub fn resize(width: F64, height: F64) {
  @size = Point(max(width, 1.0), max(height, 1.0))
  @camera = @goal
}

pub fn glide(seconds: F64) {
  if @camera != @goal {
    @camera = @camera.toward(@goal, 1.0 - (-4.0 * seconds).exp())
  }
}

pub fn plot_at(pixel: Point) -> Plot { plot_under(@camera.to_picture(pixel)) }
