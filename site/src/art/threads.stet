// A trace is shown by fading the rest of the town, and tying what's left together with red thread.
import browser
import ../rules/land { Plot }
import ../rules/trace { Thread }
import ./brush { Pen, dot, hexagon, line, stamp, thread_red, wash }
import ./geometry { Point, center_of }

// Fades everything but these plots.
pub fn draw_veil(pen: Pen, plots: [Plot]) {
  wash(pen, "M-9000 -9000 H9000 V9000 H-9000 Z", "rgb(247 241 220 / 0.62)")

  spotlight = pen.create_radial_gradient(0, -12, 46, 0, -12, 74)
  spotlight.add_color_stop(0, "black")
  spotlight.add_color_stop(1, "transparent")
  for plot in plots {
    stamp(pen, center_of(plot), () => {
      pen.global_composite_operation = :destination_out
      pen.fill_style = spotlight
      pen.fill_rect(-75, -87, 150, 150)
    })
  }
}

pub fn draw_outline(pen: Pen, plot: Plot) {
  stamp(pen, center_of(plot), () => line(pen, hexagon, thread_red, 3.5))
}

pub fn draw_thread(pen: Pen, thread: Thread, width: F64) {
  start = center_of(thread.example.plot).toward(center_of(thread.example.neighbor_plot), 0.5)
  end = center_of(thread.plot)
  bend = start.toward(end, 0.5) + Point(0.12, -0.3) * (end - start).length()
  arc = "M{start.x} {start.y} Q{bend.x} {bend.y} {end.x} {end.y}"
  line(pen, arc, "rgb(255 253 244 / 0.7)", width * 2.0)
  line(pen, arc, thread_red, width)
  for knot in [start, end] {
    dot(pen, knot.x, knot.y, width * 2.6, "#fffdf4")
    dot(pen, knot.x, knot.y, width * 1.9, thread_red)
  }
}
