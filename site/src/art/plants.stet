// Gardens, orchards and whatever else grows.
import ../rules/land { Plot }
import ./brush { Pen, dot, line, paint, shadow, stamp, wash }
import ./geometry { Point, pick, quirk }

const blossoms = ["#ee7f9a", "#fbd45c", "#fff6ec", "#b494e0", "#f08a4b"]

pub fn draw_bush(pen: Pen) {
  paint(pen, "M-8 2 Q-12 -6 -4 -7 Q0 -13 5 -7 Q12 -5 8 2 Q0 5 -8 2 Z", "#6f9c52")
}

pub fn draw_tuft(pen: Pen, color: Str) { line(pen, "M-3 0 l-2 -5 M0 0 v-7 M3 0 l2 -5", color, 1.3) }

pub fn draw_garden(pen: Pen, plot: Plot) {
  paint(pen, "M-38 -10 L18 -26 L39 8 L-18 26 Z", "#9a7250")
  for row in 0..3 {
    start = Point(-27.0, -7.0) + Point(6.5, 11.5) * F64(row)
    blossom = pick(blossoms, plot, row)
    stamp(pen, start, () => {
      line(pen, "M0 0 L41 -12", "#4f8043", 8.5)
      line(pen, "M0 -3 h.1 M10 -5 h.1 M20 -9 h.1 M30 -11 h.1 M40 -15 h.1", blossom, 6.5)
    })
  }

  line(pen, "M-39 -14 L-18 22 L39 4", "#fffaf0", 1.6)
  for picket in 0..=7 {
    foot = Point(-18.0, 27.0).toward(Point(39.0, 9.0), F64(picket) / 7.0)
    line(pen, "M{foot.x} {foot.y} v-9", "#fffaf0", 2.4)
  }
}

pub fn draw_orchard(pen: Pen, plot: Plot) {
  fruit = pick(["#d9452f", "#f2b134", "#d9452f"], plot, 0)
  for at, root in [Point(2.0, -12.0), Point(-23.0, 12.0), Point(21.0, 19.0)] {
    leaves = pick(["#6a9f4e", "#7dab55", "#5c9450"], plot, at + 1)
    stamp(
      pen,
      root,
      () => draw_fruit_tree(pen, leaves, fruit),
      size: 0.9 + 0.2 * quirk(plot, at + 4),
    )
  }
}

fn draw_fruit_tree(pen: Pen, leaves: Str, fruit: Str) {
  shadow(pen, 4.0, 0.0, 16.0)
  paint(pen, "M-3 1 L-2 -14 H2 L3 1 Z", "#7a553a")
  paint(
    pen,
    "M-9 -12 Q-21 -14 -16 -26 Q-16 -38 -5 -38 Q3 -44 10 -36 Q20 -33 17 -24 Q20 -12 8 -12 Q0 -8 -9 -12 Z",
    leaves,
  )
  wash(pen, "M-13 -26 Q-13 -35 -4 -35 Q2 -39 5 -35 Q-7 -33 -13 -26 Z", "rgb(255 255 200 / 0.35)")
  line(pen, "M-9 -20 h.1 M1 -28 h.1 M10 -25 h.1 M3 -17 h.1", fruit, 5.0)
}

// A green is long grass and daisies.
pub fn draw_green(pen: Pen, plot: Plot) {
  for at in 0..11 {
    place = Point(quirk(plot, at) * 70.0 - 35.0, quirk(plot, at + 20) * 44.0 - 20.0)
    if at % 2 == 0 {
      stamp(pen, place, () => draw_tuft(pen, "#4f8a43"))
    } else {
      dot(pen, place.x, place.y, 3.0, "#fffdf2")
      dot(pen, place.x, place.y, 1.2, "#f2b134")
    }
  }
}
