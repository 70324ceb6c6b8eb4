// Sails, smoke and ducks.
import ../rules/ground { Ground, tile_at }
import ../rules/land { Plot }
import ./brush { Pen, dot, oval, paint, stamp, wash }
import ./buildings { cottage_chimney, draw_sails, windmill_hub }
import ./camera { Camera }
import ./geometry { Point, center_of, quirk }

pub fn draw_life(pen: Pen, ground: Ground, camera: Camera, seconds: F64) {
  for plot, _ in ground {
    if camera.sees(plot) { draw_life_on(pen, ground, plot, seconds) }
  }
}

pub fn draw_life_on(pen: Pen, ground: Ground, plot: Plot, seconds: F64) {
  center = center_of(plot)
  time = seconds + quirk(plot, 10) * 100.0
  is_lively = quirk(plot, 11) < 0.4
  match tile_at(ground, plot) {
    some(:windmill) => stamp(pen, center + windmill_hub, () => draw_sails(pen, time * 0.7))
    some(:cottage) if is_lively => stamp(pen, center + cottage_chimney, () => draw_smoke(pen, time))
    some(:pond) if is_lively => draw_duck(pen, center, time * 0.4)
    else => {}
  }
}

fn draw_smoke(pen: Pen, time: F64) {
  for puff in 0..3 {
    lives = time * 0.25 + F64(puff) / 3.0
    age = lives - lives.floor()
    dot(
      pen,
      age * age * 16.0,
      -age * 28.0,
      2.5 + age * 5.0,
      "rgb(255 255 255 / {0.75 * (1.0 - age)})",
    )
  }
}

// The duck paddles in a circle, and `angle` is how far round it has gone.
fn draw_duck(pen: Pen, center: Point, angle: F64) {
  place = center + Point(angle.cos() * 17.0, angle.sin() * 9.0 + 3.0)
  stamp(pen, place, () => {
    oval(pen, 0.0, 1.0, 10.0, 3.0, "rgb(255 255 255 / 0.4)")
    wash(pen, "M6 -10 l5 2 l-5 1.5 Z", "#f08a2b")
    paint(pen, "M-8 -6 Q-3 -3 1 -6 A3.3 3.3 0 1 1 6 -6 Q8 2 -1 1 Q-7 1 -8 -6 Z", "#fffdf4")
  }, is_mirrored: angle.sin() > 0.0)
}
