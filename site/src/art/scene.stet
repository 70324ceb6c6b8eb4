// The still picture of the town, which is only repainted when it or the camera changes.
import browser
import ../rules/ground { Ground, tile_at }
import ../rules/land { Plot, all_plots }
import ../rules/piece { Piece }
import ../rules/tile { Tile }
import ../rules/town { Town }
import ./arrivals { Arrivals }
import ./brush { Pen, dashes, hexagon, stamp, wash }
import ./buildings
import ./camera { Camera }
import ./countryside { draw_countryside }
import ./geometry { Point, center_of }
import ./life { draw_life_on }
import ./marks { draw_chalk_line, draw_stitches }
import ./plants
import ./terrain { draw_terrain }

pub fn draw_town(pen: Pen, town: Town, camera: Camera, rising: [Plot]) {
  draw_countryside(pen, town.generation, camera)
  for plot in town.bare_plots() { draw_bare_plot(pen, plot) }

  // Plots are listed from north to south, so nearer things are painted over farther ones.
  plots = all_plots.filter(plot => town.ground.has(plot) and camera.sees(plot))
  draw_terrain(pen, town.ground, plots)
  if not town.is_founding() {
    draw_chalk_line(pen, town.generation)
    draw_stitches(pen, town.ground)
  }

  for plot in plots {
    if rising.has(plot) { continue }
    stamp(pen, center_of(plot), () => draw_standing(pen, tile_at(town.ground, plot), plot))
  }
}

// Rising pieces are drawn apart from the town, so that it needn't be repainted on each of their
// frames.
pub fn draw_arrivals(pen: Pen, ground: Ground, arrivals: Arrivals) {
  for plot in arrivals.rising() {
    stamp(
      pen,
      center_of(plot),
      () => draw_standing(pen, tile_at(ground, plot), plot),
      size: arrivals.size_of(plot),
    )
  }
}

// Draws a tile by itself, at the origin.
pub fn draw_sample(pen: Pen, tile: Tile) {
  plot = Plot(0, 0)
  var ground: Ground = Map()
  ground[plot] = Piece { work: :placed(tile), generation: 0 }
  draw_terrain(pen, ground, [plot])
  draw_standing(pen, tile, plot)
  draw_life_on(pen, ground, plot, 0.0)
}

fn draw_bare_plot(pen: Pen, plot: Plot) {
  stamp(pen, center_of(plot), () => {
    wash(pen, hexagon, "#f3efd3")
    dashes(pen, hexagon, "#b3aa7c", 1.4, 5.0)
  }, size: 0.92)
}

// Draws whatever rises above the terrain.
fn draw_standing(pen: Pen, tile: Tile?, plot: Plot) {
  match tile {
    none => plants.draw_green(pen, plot)
    some(:cottage) => buildings.draw_cottage(pen, plot)
    some(:townhouse) => buildings.draw_townhouse(pen, plot)
    some(:well) => buildings.draw_well(pen)
    some(:windmill) => buildings.draw_windmill(pen)
    some(:garden) => plants.draw_garden(pen, plot)
    some(:orchard) => plants.draw_orchard(pen, plot)
    some(:lane | :field | :pond) => {}
  }
}

// Wipes a canvas, and has `draw` paint on it in the picture's units.
pub fn repaint(canvas: HTMLCanvasElement, camera: Camera, draw: fn(Pen)) {
  pen = canvas.get_context("2d") else return
  density = window.device_pixel_ratio
  (width, height) = ((camera.size.x * density).round(), (camera.size.y * density).round())
  if F64(canvas.width) != width or F64(canvas.height) != height {
    canvas.width = width
    canvas.height = height
  }

  pen.clear_rect(0, 0, width, height)
  origin = camera.to_screen(Point(0.0, 0.0))
  stamp(pen, origin * density, () => draw(pen), size: camera.scale * density)
}
