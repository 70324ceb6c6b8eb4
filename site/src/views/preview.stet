// A slip in a corner of the map, which shows what the tile in hand would teach.
import ../art/geometry { center_of }
import ../state/hand
import ../state/viewport
import ../words

// The slip moves to the opposite corner when the cursor is within this many pixels of its own.
const reach = 320.0

pub view Preview() {
  live is_in_the_way = if hand.cursor is some(plot) {
    (pixel, size) = (viewport.camera.to_screen(center_of(plot)), viewport.camera.size)
    pixel.x > size.x - reach and pixel.y < min(reach, size.y / 2.0)
  } else {
    false
  }

  <div aria-live="polite">
    if hand.foreseen is some(prospects) {
      <div class="preview" class.moved={@is_in_the_way}>
        <small>
          if prospects.is_empty() { "This would make no pairings" } else { "This would make" }
        </small>
        <ul>
          for prospect in prospects key prospect.pairing {
            <li class.struck={prospect.standing == :struck}>
              <span>{words.pairing(prospect.pairing)}</span>
              if prospect.standing != :listed { <strong>{prospect.standing.name}</strong> }
            </li>
          }
        </ul>
      </div>
    }
  </div>
}
