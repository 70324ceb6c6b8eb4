// A picture of the finished town, to keep or to send to a friend.
import browser
import ../rules/style { style_name }
import ../rules/town { Town }
import ./brush { Pen, ink, line, wash }
import ./camera { Camera }
import ./geometry { Point }
import ./life { draw_life }
import ./scene { draw_town, repaint }

pub fn draw_postcard(canvas: HTMLCanvasElement, town: Town) {
  // The picture has a pixel for each unit, whatever the screen has.
  scale = 1.0 / window.device_pixel_ratio
  camera = Camera { center: Point(0.0, 80.0), scale, size: Point(2100.0, 1760.0) * scale }
  repaint(canvas, camera, pen => {
    edge = "M-1050 -800 H1050 V960 H-1050 Z"
    wash(pen, edge, "#efe0b4")
    draw_town(pen, town, camera, [])
    draw_life(pen, town.ground, camera, 0.0)
    line(pen, edge, "#fffaec", 70.0)
    wash(pen, "M-1050 770 H1050 V960 H-1050 Z", "#fffaec")
    write(pen, style_name(town.ground), 68, 860.0)
    write(pen, "Six generations, the way Grandmother built", 36, 920.0)
  })
}

fn write(pen: Pen, text: Str, size: Int, y: F64) {
  pen.font = "italic {size}px Palatino, Georgia, serif"
  pen.text_align = :center
  pen.fill_style = ink
  pen.fill_text(text, 0, y)
}
