// What the player is tracing.
import ../provenance { Provenance, provenance_of }
import ../rules/land { Plot }
import ../rules/trace { Subject, Thread, plots_concerned, threads_of }
import ./figures
import ./game

pub var subject: Subject? = none
var last_seen = game.town.ground

pub live answer: Provenance? = if @subject is some(it) {
  provenance_of(game.town, figures.card_examples, it)
} else {
  none
}

pub live threads: List<Thread> = @subject.map(it => threads_of(game.town.ground, it)) else []

pub live plots: List<Plot> =
  @subject.map(it => plots_concerned(game.town.ground, figures.card_examples, it)) else []

// Asking about the same thing again puts it away.
pub fn ask(chosen: Subject) {
  @subject = if @subject == chosen { none } else { chosen }
}

pub fn close() { @subject = none }

// A trace fades the town, which would hide the next generation's work or a new tile.
task close_when_moving_on {
  restart on game.town.generation, game.town.amendments.size, figures.card_examples

  close()
}

// Otherwise a note would pass to whatever takes the place of its piece, as in another try.
task close_when_work_is_cleared {
  restart on game.town.ground

  ground = game.town.ground
  if @last_seen.any((plot, it) => not it.is_players() and ground.get(plot) != it) { close() }
  @last_seen = ground
}
