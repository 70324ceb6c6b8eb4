// Marks that are drawn over the town to point things out.
import ../rules/ground { Ground }
import ../rules/land { Plot }
import ./brush { Pen, blue_ink, dashes, hexagon, line, segment, stamp, wash }
import ./geometry { center_of, corners }

pub fn draw_cursor(pen: Pen, plot: Plot) {
  stamp(pen, center_of(plot), () => {
    wash(pen, hexagon, "rgb(255 255 255 / 0.25)")
    line(pen, hexagon, "rgb(74 56 44 / 0.7)", 5.5)
    line(pen, hexagon, "#fffdf4", 3.0)
  })
}

// The player's tiles are stitched down round their edges, since nobody may change them.
pub fn draw_stitches(pen: Pen, ground: Ground) {
  var seams = ""
  for plot, piece in ground {
    if not piece.is_players() { continue }
    center = center_of(plot)
    for side, other in plot.neighbors() {
      if ground.get(other)?.is_players() == true { continue }
      seams.add(segment(center + corners[side], center + corners[(side + 1) % 6]))
    }
  }

  line(pen, seams, "rgb(255 253 244 / 0.75)", 6.0)
  dashes(pen, seams, blue_ink, 2.6, 6.1)
}
