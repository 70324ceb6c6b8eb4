import ../rules/land { all_plots }
import ./geometry { corners }

test "every corner of the land is in the frame, on a wide screen or a tall one" {
  size = each(Point(1400.0, 500.0), Point(360.0, 700.0))
  camera = Camera.framing(all_plots, size)
  for plot in all_plots {
    expect camera.sees(plot)
    for corner in corners {
      pixel = camera.to_screen(center_of(plot) + corner)
      expect 0.0 < pixel.x < size.x and 0.0 < pixel.y < size.y
      expect (camera.to_picture(pixel) - center_of(plot) - corner).length() < 0.001
    }
  }
}

test "a zoom keeps its point under the pointer, and a drag takes it along" (
  x: u8,
  y: u8,
  across: i8,
  down: i8,
) {
  size = Point(800.0, 600.0)
  (pixel, shift) = (Point(F64(x), F64(y)) * 2.0, Point(F64(across), F64(down)))
  camera = Camera.for_generation(0, size)
  growth = each(1.0, 1.5)
  moved = camera.moved(pixel + shift, shift, growth, Camera.framing(all_plots, size))
  expect moved.scale == camera.scale * growth
  expect (moved.to_picture(pixel + shift) - camera.to_picture(pixel)).length() < 0.001
}

test "no gesture loses the town, or zooms past the limits" {
  size = Point(800.0, 600.0)
  widest = Camera.framing(all_plots, size)
  shift = Point(each(-9000.0, 9000.0), each(-9000.0, 9000.0))
  (growth, scale) = each((0.0, widest.scale), (1000.0, closest_scale))
  moved = widest.moved(size / 2.0, shift, growth, widest)
  center = widest.to_screen(moved.center)
  expect moved.scale == scale
  expect -0.001 < center.x < size.x + 0.001 and -0.001 < center.y < size.y + 0.001
}

test "each generation's view shows its whole district, and the camera gets there" {
  (generation, size) = (each(0..=6), each(Point(1400.0, 500.0), Point(360.0, 700.0)))
  goal = Camera.for_generation(generation, size)
  expect all_plots.all(plot => plot.district() != generation or goal.shows_whole(plot))

  var camera = Camera.framing(all_plots, size)
  for _ in 0..200 { camera = camera.toward(goal, 0.06) }
  expect camera == goal
}
