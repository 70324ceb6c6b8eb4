import ../rules/land { all_plots }
import ./geometry { corners }

test "every corner of the land is in the frame, on a wide screen or a tall one" {
  size = each(Point(1400.0, 500.0), Point(360.0, 700.0))
  camera = Camera.framing(all_plots, size)
  for plot in all_plots {
    expect camera.sees(plot)
    for corner in corners {
      pixel = camera.to_screen(center_of(plot) + corner)
      expect 0.0 < pixel.x < size.x and 0.0 < pixel.y < size.y
      expect (camera.to_picture(pixel) - center_of(plot) - corner).length() < 0.001
    }
  }
}
