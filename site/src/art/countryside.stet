// The woods and pasture that the town grows into. They are pale, so that they don't pass for tiles.
import ../rules/land { Plot, plots_within }
import ./brush { Pen, dot, line, oval, stamp, wash }
import ./camera { Camera }
import ./geometry { Point, center_of, quirk }
import ./plants { draw_tuft }

const pale_grass = "#aebd88"
const surroundings: List<Plot> = plots_within(20)

pub fn draw_countryside(pen: Pen, generation: Int, camera: Camera) {
  for plot in surroundings {
    if not camera.sees(plot) or plot.is_open_to(generation) { continue }
    place = center_of(plot) + Point(quirk(plot, 1) - 0.5, quirk(plot, 2) - 0.1) * 30.0
    stamp(
      pen,
      place,
      () => draw_wild_plot(pen, plot, generation),
      size: 0.8 + quirk(plot, 3) * 0.35,
      is_mirrored: quirk(plot, 4) < 0.5,
    )
  }
}

fn draw_wild_plot(pen: Pen, plot: Plot, generation: Int) {
  if plot.neighbors().any(other => other.is_open_to(generation)) {
    return draw_tuft(pen, pale_grass)
  }

  // Slow waves across the land gather the pines into woods.
  woodiness = (F64(plot.q) * 0.8 + 1.0).sin() * (F64(plot.r) * 0.7).cos()
  luck = quirk(plot, 0)
  if luck < woodiness + 0.05 {
    draw_pine(pen)
    if luck < 0.4 {
      stamp(pen, Point(22.0, 10.0), () => draw_pine(pen), size: 0.75)
    }
  } else if luck > 0.93 {
    draw_sheep(pen)
  } else if luck > 0.5 {
    draw_tuft(pen, pale_grass)
  }
}

fn draw_pine(pen: Pen) {
  line(pen, "M0 4 V-6", "#b0a880", 3.5)
  wash(
    pen,
    "M0 -46 L11 -27 H6 L15 -14 H9 L19 -2 Q0 2 -19 -2 L-9 -14 H-15 L-6 -27 H-11 Z",
    "#a9c096",
  )
  wash(pen, "M0 -46 L11 -27 H6 L15 -14 H9 L19 -2 Q9 0 2 0 Z", "#98b38b")
}

fn draw_sheep(pen: Pen) {
  line(pen, "M-6 0 v7 M5 0 v7", "#8a8068", 2.0)
  line(pen, "M-7 -3 h.1 M-3 -7 h.1 M4 -6 h.1 M5 -2 h.1 M-1 -1 h.1", "#fffdf4", 11.0)
  oval(pen, 12.0, -3.0, 3.6, 4.6, "#8a8068")
  dot(pen, 11.0, -8.0, 3.0, "#fffdf4")
}
