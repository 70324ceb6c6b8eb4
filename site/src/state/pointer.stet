// A tap on the map uses the tool. A drag paints while the hamlet is laid out, and later moves the
// map.
import extra/gestures { Motion, Pointers }
import ../art/geometry { Point }
import ./game
import ./hand
import ./viewport

var pointers = Pointers.new()

// The fingers of a pinch don't lift together, and the last one mustn't paint.
var has_pinched = false

pub fn press(event: PointerEvent) {
  if event.button != 0 { return }
  @pointers.press(event)
  @has_pinched = @pointers.count() > 1
  game.begin_stroke()

  // A finger can't hover, so it holds the tile over a plot by resting there, until it slides away.
  if event.touch and game.phase == :correcting {
    hand.point_at(viewport.plot_at(Point(event.x, event.y)))
  }
}

pub fn move(event: PointerEvent) {
  if not event.touch { hand.point_at(viewport.plot_at(Point(event.x, event.y))) }
  motion = @pointers.move(event) else return
  if event.touch { hand.point_at(none) }
  if game.phase == :founding and not @has_pinched {
    paint_along(motion)
  } else {
    viewport.follow(motion)
  }
}

pub fn turn_wheel(event: PointerEvent) {
  event.prevent_default()
  viewport.follow(gestures.wheel(event, always_zooms: true))
}

pub fn lift(event: PointerEvent) {
  if @pointers.lift(event) and viewport.plot_at(Point(event.x, event.y)) is some(plot) {
    hand.use_on(plot)
  }
}

pub fn cancel(event: PointerEvent) { @pointers.cancel(event) }

// A quick drag crosses several plots between two events, so this visits every few pixels of it.
fn paint_along(motion: Motion) {
  end = Point(motion.x, motion.y)
  start = end - Point(motion.dx, motion.dy)
  steps = ((end - start).length() / 8.0).ceil().to_int_clamped(1, 500)
  for step in 0..=steps {
    pixel = start.toward(end, F64(step) / F64(steps))
    if viewport.plot_at(pixel) is some(plot) { hand.paint(plot) }
  }
}
