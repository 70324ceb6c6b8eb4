// The first half of a double click or tap can close a dialog or scroll the page, and so bring the
// map under the second. Stet shields buttons from that, but not the map.
import browser
import ../art/geometry { Point }

// A press is a second half if it comes this soon after the last was lifted, and this near to it.
const longest_pause_ms = 500.0
const farthest_pixels = 30.0

data Lift { spot: Point, time: F64 }

// This is none after a press that was meant for the map.
var last_lift: Lift? = none
var is_for_map = false

// Whether this press is the rest of a double or triple one that began off the map. It goes by the
// events' own times, since a busy page hears them late.
pub fn is_stray(event: PointerEvent) -> Bool {
  @last_lift is some(last)
    and event.time_stamp - last.time <= longest_pause_ms
    and (Point(event.client_x, event.client_y) - last.spot).length() <= farthest_pixels
}

pub fn press_anywhere(event: PointerEvent) {
  target = browser.event_of(event.handle)?.target?.as<Element>()
  @is_for_map = target?.closest("#map") is not none and not is_stray(event)
}

pub fn lift_anywhere(event: PointerEvent) {
  spot = Point(event.client_x, event.client_y)
  @last_lift = if @is_for_map { none } else { Lift { spot, time: event.time_stamp } }
}
