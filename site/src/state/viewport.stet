// Where the map is looking.
import ../art/camera { Camera }
import ../art/geometry { Point, plot_under }
import ../rules/land { Plot, all_plots }
import ./game

var size = Point(800.0, 600.0)

pub live camera =
  Camera.framing(all_plots.filter(plot => plot.is_open_to(game.town.generation)), @size)

pub fn resize(width: F64, height: F64) { @size = Point(max(width, 1.0), max(height, 1.0)) }

pub fn plot_at(pixel: Point) -> Plot { plot_under(@camera.to_picture(pixel)) }
