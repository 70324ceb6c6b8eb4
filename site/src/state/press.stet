// Whether a press counts. The map hears a finger, the main mouse button, and Enter or Space without
// Ctrl, Alt or Meta. Three rules then apply, and each has a section below.
//
// 1. A mouse or a finger on the map may use the tool, unless it's part of a pinch, is the second
//    half of a double press that began off the map, or only fetches the held tile. Any press can
//    still move the map, and pointer.stet tells a tap from a drag.
// 2. A key that's held down counts once.
// 3. A press on the map, or on Strike or Restore, changes only the town that it began on.
import browser
import ../art/geometry { Point }

// 1. A mouse or a finger on the map

// A press is a second half if it comes this soon after the last was lifted, and this near to it.
const longest_pause_ms = 500.0
const farthest_pixels = 30.0

data Lift { spot: Point, time: F64 }

pub var may_use_tool = false

// This is none after a press that was meant for the map.
var last_lift: Lift? = none
var is_for_map = false

// This is on the screen, so it only changes when the mouse itself moves.
var last_mouse_spot: Point? = none

// `is_alone` is false if another finger is down, and `is_tile_elsewhere` is true if the held tile
// is shown on a plot other than the one that's pressed.
pub fn begin_on_map(event: PointerEvent, is_alone: Bool, is_tile_elsewhere: Bool) {
  begin_stroke()

  // The arrow keys, or a scroll of the page, can take the held tile away from a mouse that lies
  // still. A click then only brings it back.
  only_fetches = is_tile_elsewhere and is_mouse_unmoved(event)

  // The fingers of a pinch don't lift together, and the last one mustn't paint.
  is_pinch = not is_alone

  @may_use_tool = not (is_pinch or is_second_half(event) or only_fetches)
}

// The first half of a double click or tap can close a dialog or scroll the page, and so bring the
// map under the second. Stet shields buttons from that, but not the map. This goes by the events'
// own times, since a busy page hears them late.
fn is_second_half(event: PointerEvent) -> Bool {
  @last_lift is some(last)
    and event.time_stamp - last.time <= longest_pause_ms
    and (Point(event.client_x, event.client_y) - last.spot).length() <= farthest_pixels
}

// A second half wasn't meant for the map either, so a third press is taken as the second was.
pub fn notice_down(event: PointerEvent) {
  target = browser.event_of(event.handle)?.target?.as<Element>()
  @is_for_map = target?.closest("#map") is not none and not is_second_half(event)
}

pub fn notice_lift(event: PointerEvent) {
  spot = Point(event.client_x, event.client_y)
  @last_lift = if @is_for_map { none } else { Lift { spot, time: event.time_stamp } }
}

pub fn notice_aim(event: PointerEvent) { @last_mouse_spot = spot_on_screen(event) }

fn is_mouse_unmoved(event: PointerEvent) -> Bool {
  not event.touch and spot_on_screen(event) == @last_mouse_spot
}

fn spot_on_screen(event: PointerEvent) -> Point? {
  browser.event_of(event.handle)?.as<MouseEvent>().map(it => Point(it.screen_x, it.screen_y))
}

// 2. A key that's held down

pub fn is_fresh(event: KeyEvent) -> Bool { not event.repeat }

// A browser clicks a button again at each repeat of a held Enter. That would strike and restore a
// line by turns, or clear a district as soon as it was built.
pub fn ignore_repeat(event: KeyEvent) {
  if not is_fresh(event) { event.prevent_default() }
}

// 3. The town that it began on

// A stroke lasts from one of these presses to the next. It's `painting` once it has changed the
// hamlet, and is cut off when Undo, Redo, New town or another tab puts a different town in place.
pub type Stroke = begun | painting | cut_off

pub var stroke = Stroke.cut_off

pub fn begin_stroke() { @stroke = :begun }

pub fn notice_paint() { @stroke = :painting }

pub fn cut_off_stroke() { @stroke = :cut_off }

// A button only acts when it's clicked, but its stroke begins when a pointer goes down on it.
pub type ButtonPress { is_held: Bool = false }

pub fn ButtonPress.new() -> ButtonPress { ButtonPress {} }

pub fn ButtonPress.hold(edit self) {
  @is_held = true
  begin_stroke()
}

pub fn ButtonPress.leave(edit self) { @is_held = false }

pub fn ButtonPress.click(edit self) {
  // A key or a screen reader clicks without holding the button first.
  if not @is_held { begin_stroke() }
  @is_held = false
}
