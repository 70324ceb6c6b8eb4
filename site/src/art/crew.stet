// Where the three children are, as they run from one piece to the next.
import ../rules/land { Plot }
import ../rules/planner { crew_size }
import ../rules/town { Town }
import ./brush { Pen, stamp }
import ./geometry { Point, center_of }
import ./people { draw_child, draw_grandmother }

// Grandmother stands just outside her hamlet while she lays it out, with the children beside her.
const lookout = Point(-115.0, 292.0)

pub type Crew { places: List<Point>, goals: List<Point> }

pub fn Crew.new() -> Crew {
  places = List.filled_by(crew_size, child => watching_place(child))
  Crew { places, goals: places }
}

fn watching_place(child: Int) -> Point {
  lookout + Point(50.0 + F64(child) * 34.0, F64(child % 2) * 5.0)
}

// Sends each child to the last piece that they laid, or to one of these greens to ask for help.
pub fn Crew.send(edit self, town: Town, greens: [Plot]) {
  for child, edit goal in @goals { goal = watching_place(child) }
  if town.is_founding() { return }
  for turn, plot in town.ground.keys() { @goals[turn % crew_size] = doorstep(plot) }
  for child in 0..min(greens.size, crew_size) { @goals[child] = doorstep(greens[child]) }
}

fn doorstep(plot: Plot) -> Point { center_of(plot) + Point(-27.0, 22.0) }

pub fn Crew.run(edit self, seconds: F64) {
  for child, edit place in @places {
    place = place.toward(@goals[child], 1.0 - (-7.0 * seconds).exp())
  }
}

pub fn Crew.draw(self, pen: Pen, generation: Int, seconds: F64) {
  if generation == 0 { stamp(pen, lookout, () => draw_grandmother(pen), size: 1.55) }
  for child, place in @places {
    haste = min((@goals[child] - place).length() / 12.0, 1.0)
    stride = (seconds * 18.0).sin() * haste
    feet = place - Point(0.0, stride.abs() * 5.0)
    stamp(
      pen,
      feet,
      () => draw_child(pen, max(generation, 1) * crew_size + child, stride),
      size: 1.2,
    )
  }
}
