// The finished town is seen at sunset, with geese flying home over it.
import ./brush { Pen, line, stamp }
import ./geometry { Point }

const seconds_to_cross = 45.0

pub fn draw_geese(pen: Pen, seconds: F64) {
  crossings = seconds / seconds_to_cross
  leader = Point(-1500.0, 500.0).toward(Point(1700.0, -900.0), crossings - crossings.floor())
  for goose in -4..=4 {
    place = leader + Point(-42.0, 18.0) * F64(goose.abs()) + Point(16.0, 24.0) * F64(goose)
    flap = (seconds * 5.0 + F64(goose)).sin() * 7.0
    wings = "M-17 {flap} Q-7 -9 0 0 Q7 -9 17 {flap}"
    stamp(pen, place + Point(30.0, 90.0), () => line(pen, wings, "rgb(50 60 30 / 0.14)", 5.0))
    stamp(pen, place, () => {
      line(pen, wings, "rgb(74 56 44 / 0.55)", 7.0)
      line(pen, wings, "#fffdf4", 4.5)
    })
  }
}
