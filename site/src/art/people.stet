// Grandmother and the children. Each is drawn with their feet at the origin.
import ./brush { Pen, dot, ink, line, paint, shadow, thread_red }

const smocks = ["#e0533f", "#3f7fc4", "#f2b134", "#8d6bc9", "#2f9e8f", "#ee7f9a", "#f08a4b"]
const hair = ["#5a3a24", "#c9772e", "#2f2622", "#e3b95c"]
const skin = ["#f6d2b0", "#dba778", "#a9714b", "#efc39b", "#c48a5e"]

const head = "M-6.5 -28 a6.5 6.5 0 1 0 13 0 a6.5 6.5 0 1 0 -13 0"

// `number` picks the child's looks, and `stride` swings from -1 to 1 as they run.
pub fn draw_child(pen: Pen, number: Int, stride: F64) {
  complexion = skin[number % skin.size]
  shadow(pen, 1.0, 0.0, 10.0)
  line(pen, "M-2.5 -9 l{stride * 4.0} 9 M2.5 -9 l{-stride * 4.0} 9", ink, 2.6)
  line(
    pen,
    "M-4 -19 L-10 {-13.0 + stride * 3.0} M4 -19 L10 {-13.0 - stride * 3.0}",
    complexion,
    3.0,
  )
  paint(pen, "M-4 -22 H4 L8 -7 Q0 -5 -8 -7 Z", smocks[number % smocks.size])
  paint(pen, head, complexion)
  paint(pen, "M-7 -27 C-9 -38 9 -38 7 -28 Q2 -29 -1 -32 Q-3 -28 -7 -27 Z", hair[number % hair.size])
  line(pen, "M-2.2 -26.5 h.1 M2.6 -26.5 h.1", ink, 1.6)
}

pub fn draw_grandmother(pen: Pen) {
  shadow(pen, 2.0, 0.0, 14.0)
  line(pen, "M14 1 V-15 q0 -4 -4 -2", "#7a553a", 2.0)
  paint(pen, "M-5 -22 H5 Q11 -10 10 0 Q0 3 -10 0 Q-11 -10 -5 -22 Z", "#55628f")
  paint(pen, "M-4 -14 H4 L6 -2 Q0 0 -6 -2 Z", "#fffdf4")
  paint(pen, "M-5 -23 H5 L11 -15 L0 -11 L-11 -15 Z", thread_red)
  paint(pen, "M-3.5 -37 a3.5 3.5 0 1 0 7 0 a3.5 3.5 0 1 0 -7 0", "#eeeae4")
  paint(pen, head, skin[3])
  paint(pen, "M-7 -27 C-9 -38 9 -38 7 -27 Q3 -29 0 -32 Q-3 -29 -7 -27 Z", "#eeeae4")
  line(pen, "M-0.5 -27 a2 2 0 1 0 0 .1 M4.5 -27 a2 2 0 1 0 0 .1", ink, 0.8)
}

// Draws a speech bubble with a question mark, whose tail is at the origin.
pub fn draw_question(pen: Pen) {
  paint(pen, "M0 0 L-5 -9 C-22 -14 -19 -41 0 -41 C19 -41 22 -14 5 -9 Z", "#fffdf4")
  line(pen, "M-5 -30 C-5 -37 6 -37 5.5 -30 C5 -26 0 -26 0 -21.5", thread_red, 3.2)
  dot(pen, 0.0, -15.0, 2.1, thread_red)
}
