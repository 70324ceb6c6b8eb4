// Marks that are drawn over the town to point things out.
import ../rules/ground { Ground }
import ../rules/land { Plot, all_plots }
import ./brush { Pen, blue_ink, dashes, hexagon, line, segment, stamp, wash }
import ./geometry { center_of, corners }

pub fn draw_cursor(pen: Pen, plot: Plot) {
  stamp(pen, center_of(plot), () => {
    wash(pen, hexagon, "rgb(255 255 255 / 0.25)")
    line(pen, hexagon, "rgb(74 56 44 / 0.7)", 5.5)
    line(pen, hexagon, "#fffdf4", 3.0)
  })
}

// The player's tiles are stitched down round their edges, since nobody may change them.
pub fn draw_stitches(pen: Pen, ground: Ground) {
  seams = border_of(ground.keys().filter(plot => ground.get(plot)?.is_players() == true))
  line(pen, seams, "rgb(255 253 244 / 0.75)", 6.0)
  dashes(pen, seams, blue_ink, 2.6, 6.1)
}

// A chalk line shows which part of the town is the newest.
pub fn draw_chalk_line(pen: Pen, district: Int) {
  line(pen, border_of(all_plots.filter(plot => plot.district() == district)), "#fffdf4", 5.0)
}

fn border_of(plots: [Plot]) -> Text {
  inside = Set.of(plots)
  var path = ""
  for plot in plots {
    center = center_of(plot)
    for side, other in plot.neighbors() {
      if inside.has(other) { continue }
      path.add(segment(center + corners[side], center + corners[(side + 1) % 6]))
    }
  }

  path
}
