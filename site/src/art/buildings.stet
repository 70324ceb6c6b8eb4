// Each building is drawn about the center of its plot, with the light coming from the left.
import browser
import math
import ../rules/land { Plot }
import ./brush { Pen, dot, ink, line, paint, shadow, stamp, wash }
import ./geometry { Point, pick }
import ./plants { draw_bush }

pub const cottage_chimney = Point(12.0, -52.0)
pub const windmill_hub = Point(0.0, -46.0)

const timber = "#7a553a"
const lamplight = "#ffe08a"
const doors = ["#3f6f73", "#a8402f", "#4d6a3a", "#6b4a34"]

pub fn draw_cottage(pen: Pen, plot: Plot) {
  shadow(pen, 6.0, 11.0, 40.0)
  paint(pen, "M-32 7 L-12 17 V-8 L-22 -31 L-32 -15 Z", "#fff8e6")
  paint(pen, "M-12 17 L32 7 V-18 L-12 -8 Z", "#efe0c2")
  paint(pen, "M5 13 V1 Q10 -6 15 -1 V11 Z", pick(doors, plot, 1))
  paint(pen, "M-7 0 l8 -2 v8 l-8 2 Z M20 -6 l8 -2 v8 l-8 2 Z M-26 -9 l8 4 v9 l-8 -4 Z", lamplight)

  roof = pick(["#c9603f", "#d4764a", "#b9503a", "#cf6a45"], plot, 2)
  paint(pen, "M-23 -36 L-37 -14 L-33 -12 L-21 -31 Z", roof)
  paint(pen, "M-23 -36 Q0 -38 22 -45 L37 -16 Q14 -8 -11 -4 Z", roof)
  line(pen, "M-17 -26 Q4 -29 25 -35 M-13 -15 Q8 -19 30 -26", "rgb(90 30 20 / 0.3)", 1.2)
  paint(pen, "M8 -34 V-49 h8 V-36 Z", "#e2cdb0")
  stamp(pen, pick([Point(-30.0, 17.0), Point(33.0, 15.0)], plot, 3), () => draw_bush(pen))
}

pub fn draw_townhouse(pen: Pen, plot: Plot) {
  plaster = pick(["#f6d9a0", "#f3c5b4", "#fbf1da", "#cfe0d8"], plot, 1)
  side = "M10 19 L31 7 V-42 L10 -32 Z"
  shadow(pen, 8.0, 13.0, 39.0)
  paint(pen, "M-28 13 L10 19 V-32 L-9 -61 L-28 -37 Z", plaster)
  paint(pen, side, plaster)
  wash(pen, side, "rgb(90 60 50 / 0.16)")
  line(
    pen,
    "M-28 -11 L10 -6 L31 -17 M-27 -35 L9 -30 M-9 -33 V-57 M-9 -33 l-9 -13 M-9 -33 l9 -11",
    timber,
    2.0,
  )
  paint(pen, "M-23 14 V0 Q-18 -7 -13 1 V15.5 Z", pick(doors, plot, 2))
  paint(
    pen,
    "M-23 -29 l9 1 v12 l-9 -1 Z M-5 -26 l9 1 v12 l-9 -1 Z M-7 -1 l12 2 v10 l-12 -2 Z",
    lamplight,
  )
  paint(pen, "M17 -27 l8 -4 v11 l-8 4 Z M17 -2 l8 -4 v10 l-8 4 Z", lamplight)

  slate = pick(["#5f7590", "#6b7f96", "#56688a"], plot, 3)
  paint(pen, "M-9 -66 L-33 -36 L-29 -33 L-7 -61 Z", slate)
  paint(pen, "M-9 -66 L14 -74 L36 -41 L11 -29 Z", slate)
}

pub fn draw_well(pen: Pen) {
  shadow(pen, 4.0, 9.0, 23.0)
  paint(pen, "M-15 -3 V8 A15 7 0 0 0 15 8 V-3 Z", "#b5ad9f")
  line(pen, "M-15 3 A15 7 0 0 0 15 3 M-6 4 v5 M7 4 v5 M0 10 v5", "#81796c", 1.0)
  paint(pen, "M-15 -3 a15 7 0 0 0 30 0 a15 7 0 0 0 -30 0", "#ddd6c7")
  paint(pen, "M-10 -3 a10 4 0 0 0 20 0 a10 4 0 0 0 -20 0", "#3f7186")
  line(pen, "M-13 -3 V-28 M13 -3 V-28 M-13 -21 H18 v5", timber, 3.0)
  line(pen, "M0 -21 V-14", ink, 1.0)
  paint(pen, "M-4 -15 h8 l-1 7 h-6 Z", "#b98a56")
  paint(pen, "M-21 -26 L-13 -40 H13 L21 -26 Z", "#4f8580")
}

// The sails turn, so they are drawn separately.
pub fn draw_windmill(pen: Pen) {
  shadow(pen, 7.0, 12.0, 31.0)
  paint(pen, "M-21 10 Q0 22 21 10 L13 -44 H-13 Z", "#fbf3df")
  wash(pen, "M8 15 Q15 13 20 10 L13 -44 H5 Z", "rgb(90 60 50 / 0.14)")
  paint(pen, "M-6 16 V4 Q0 -4 6 4 V16 Z", timber)
  paint(pen, "M-3 -19 h6 v8 h-6 Z", lamplight)
  paint(pen, "M-17 -42 Q-14 -62 0 -65 Q14 -62 17 -42 Q0 -36 -17 -42 Z", "#8c4a3a")
}

// Draws the sails about their hub, and leaves the pen turned.
pub fn draw_sails(pen: Pen, angle: F64) {
  pen.rotate(angle)
  for _ in 0..4 {
    pen.rotate(math.pi / 2.0)
    paint(pen, "M0 -10 V-40 h11 V-10 Z", "#fffdf4")
    line(pen, "M0 0 V-42 M0 -20 h11 M0 -30 h11", timber, 1.5)
  }

  dot(pen, 0.0, 0.0, 3.0, ink)
}
