// Where plots are in the picture. A plot is 100 units wide, and the ground is seen at a slant.
import ../rules/land { Plot }

// How much shorter the ground looks from north to south than it is.
pub const slant = 0.75

const plot_width = 100.0
const row_height = 65.0

pub data Point { x: F64, y: F64 }
pub Point is vector

pub fn Point.new(x: F64, y: F64) -> Point { Point { x, y } }

pub fn Point.length(self) -> F64 { (@x * @x + @y * @y).sqrt() }

pub fn Point.toward(self, goal: Point, share: F64) -> Point { self + (goal - self) * share }

// The side between a corner and the next one faces the neighbor that has the same index.
pub const corners: List<Point> = [
  Point(50.0, -21.7), Point(50.0, 21.7), Point(0.0, 43.3),
  Point(-50.0, 21.7), Point(-50.0, -21.7), Point(0.0, -43.3),
]

pub fn center_of(plot: Plot) -> Point {
  Point((F64(plot.q) + F64(plot.r) / 2.0) * plot_width, F64(plot.r) * row_height)
}

pub fn plot_under(point: Point) -> Plot {
  row = (point.y / row_height).round()
  column = (point.x / plot_width - row / 2.0).round()
  guess = Plot(column.to_int_clamped(-1000, 1000), row.to_int_clamped(-1000, 1000))

  // The rows interlock, so a neighbor's center may be nearer.
  (guess.neighbors() + [guess]).min_by(plot => unslanted(center_of(plot) - point).length())
    else guess
}

pub fn unslanted(point: Point) -> Point { Point(point.x, point.y / slant) }

// Gives a number from 0 to 1 that's fixed for each plot and `detail`, so that no two cottages look
// quite alike, and each looks the same every time that it's drawn.
pub fn quirk(plot: Plot, detail: Int) -> F64 {
  noise = (F64(plot.q) * 127.1 + F64(plot.r) * 311.7 + F64(detail) * 74.7).sin() * 43758.5453
  noise - noise.floor()
}

pub fn pick<T: Copy>(choices: [T], plot: Plot, detail: Int) -> T {
  choices[(quirk(plot, detail) * F64(choices.size)).floor().to_int_clamped(0, choices.size - 1)]
}
