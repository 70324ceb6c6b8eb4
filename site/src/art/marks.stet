// Marks that are drawn over the town to point things out.
import ../rules/land { Plot }
import ./brush { Pen, hexagon, line, stamp, wash }
import ./geometry { center_of }

pub fn draw_cursor(pen: Pen, plot: Plot) {
  stamp(pen, center_of(plot), () => {
    wash(pen, hexagon, "rgb(255 255 255 / 0.25)")
    line(pen, hexagon, "rgb(74 56 44 / 0.7)", 5.5)
    line(pen, hexagon, "#fffdf4", 3.0)
  })
}
