// A tap on the map uses the tool. A drag paints while the hamlet is laid out, and later moves the
// map. press.stet says which presses may use the tool.
import extra/gestures { Motion, Pointers }
import ../art/geometry { Point }
import ./game
import ./hand
import ./press
import ./viewport

var pointers = Pointers.new()

pub fn go_down(event: PointerEvent) {
  if event.button != 0 { return }
  @pointers.press(event)
  press.begin_on_map(
    event,
    is_alone: @pointers.count() == 1,
    is_tile_elsewhere: hand.shows_tile_away_from(Point(event.x, event.y)),
  )

  // This brings the outline to the plot that's pressed, whether by a mouse or a finger.
  aim(event)
}

fn aim(event: PointerEvent) {
  hand.point_at(:pixel(Point(event.x, event.y)))
  press.notice_aim(event)
}

// A finger can't hover, so it holds the tile over the plot where it came down, until it slides
// away.
pub fn move(event: PointerEvent) {
  if not event.touch { aim(event) }
  motion = @pointers.move(event) else return
  if event.touch { hand.point_at(:nowhere) }
  if game.phase == :founding and press.may_use_tool {
    paint_along(motion)
  } else {
    viewport.follow(motion)
  }
}

pub fn turn_wheel(event: PointerEvent) {
  event.prevent_default()
  viewport.follow(gestures.wheel(event, always_zooms: true))
}

pub fn lift(event: PointerEvent) {
  if @pointers.lift(event) and press.may_use_tool { hand.use_tool() }
}

pub fn cancel(event: PointerEvent) { @pointers.cancel(event) }

// A quick drag crosses several plots between two events, so this visits every few pixels of it.
fn paint_along(motion: Motion) {
  end = Point(motion.x, motion.y)
  start = end - Point(motion.dx, motion.dy)
  steps = ((end - start).length() / 8.0).ceil().to_int_clamped(1, 500)
  for step in 0..=steps {
    pixel = start.toward(end, F64(step) / F64(steps))
    if viewport.plot_at(pixel) is some(plot) { hand.paint(plot) }
  }
}
