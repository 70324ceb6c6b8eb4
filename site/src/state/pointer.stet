// A tap on the map uses the tool. A drag paints while the hamlet is laid out, and later moves the
// map.
import browser
import extra/gestures { Motion, Pointers }
import ../art/geometry { Point }
import ./double_press
import ./game
import ./hand
import ./viewport

var pointers = Pointers.new()

// Any press can move the map, but not every one may use the tool.
var may_use_tool = false

// This is on the screen, so it only changes when the mouse itself moves.
var mouse: Point? = none

pub fn press(event: PointerEvent) {
  if event.button != 0 { return }
  @pointers.press(event)
  game.begin_stroke()

  // The fingers of a pinch don't lift together, and the last one mustn't paint.
  @may_use_tool =
    @pointers.count() == 1 and not double_press.is_stray(event) and not has_left_mouse(event)

  // A finger can't hover, so it holds the tile over a plot by resting there, until it slides away.
  aim(event)
}

fn aim(event: PointerEvent) {
  hand.point_at(:pixel(Point(event.x, event.y)))
  @mouse = mouse_of(event)
}

// The arrow keys, or a scroll of the page, can take the held tile away from a mouse that lies
// still. A click then only brings it back.
fn has_left_mouse(event: PointerEvent) -> Bool {
  not event.touch
    and mouse_of(event) == @mouse
    and hand.tile_to_place is not none
    and hand.cursor != viewport.plot_at(Point(event.x, event.y))
}

fn mouse_of(event: PointerEvent) -> Point? {
  browser.event_of(event.handle)?.as<MouseEvent>().map(it => Point(it.screen_x, it.screen_y))
}

pub fn move(event: PointerEvent) {
  if not event.touch { aim(event) }
  motion = @pointers.move(event) else return
  if event.touch { hand.point_at(:nowhere) }
  if game.phase == :founding and @may_use_tool {
    paint_along(motion)
  } else {
    viewport.follow(motion)
  }
}

pub fn turn_wheel(event: PointerEvent) {
  event.prevent_default()
  viewport.follow(gestures.wheel(event, always_zooms: true))
}

pub fn lift(event: PointerEvent) {
  if @pointers.lift(event) and @may_use_tool { hand.use_tool() }
}

pub fn cancel(event: PointerEvent) { @pointers.cancel(event) }

// A quick drag crosses several plots between two events, so this visits every few pixels of it.
fn paint_along(motion: Motion) {
  end = Point(motion.x, motion.y)
  start = end - Point(motion.dx, motion.dy)
  steps = ((end - start).length() / 8.0).ceil().to_int_clamped(1, 500)
  for step in 0..=steps {
    pixel = start.toward(end, F64(step) / F64(steps))
    if viewport.plot_at(pixel) is some(plot) { hand.paint(plot) }
  }
}
