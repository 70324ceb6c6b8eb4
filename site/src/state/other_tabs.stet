// Sharing the town with other tabs.
import ./game
import ./history
import ./press

// This is well over the second by which a browser may delay a hidden tab's timers.
const time_to_take_over = 3s

// Only the tab that saved last builds. If two did, they would save over each other's pieces.
pub var is_watching = false

// This tab has just saved.
pub fn lead() { @is_watching = false }

// Another tab has just saved.
pub fn follow() {
  history.forget()  // Undo would erase what that tab has built.
  @is_watching = true
  press.cut_off_stroke()
}

// A tab that has gone quiet may have been closed. The wait varies, so that of several tabs that are
// watching, only one takes over.
task take_over {
  run while @is_watching
  restart on game.town

  await sleep(time_to_take_over + Duration.from_ms(Random.below(1000)))
  @is_watching = false
}
