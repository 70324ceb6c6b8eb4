// Following the builders' work back to the examples that inspired it.
import ./customs { Example }
import ./ground { Ground }
import ./land { Plot }
import ./tile { Tile }

// What the player has asked about.
pub type Subject = plot(Plot) | custom(Tile, Tile)

// A thread runs from a builder's tile to its example.
pub data Thread { plot: Plot, example: Example }

pub fn thread_from(ground: Ground, plot: Plot) -> Thread? {
  :built(idea) = (try ground.get(plot)).work else return none
  Thread { plot, example: idea.example }
}

pub fn all_threads(ground: Ground) -> List<Thread> {
  ground.keys().filter_map(plot => thread_from(ground, plot))
}

// A builder's tile has one thread. A custom or a tile of the player's has one for each piece that
// it inspired.
pub fn threads_of(ground: Ground, subject: Subject) -> List<Thread> {
  claim if subject is :plot(plot) and ground.get(plot)?.work is some(:built(idea)) {
    result == [Thread { plot, example: idea.example }]
  }

  match subject {
    :custom(first, second) => all_threads(ground).filter(it => it.example.shows(first, second))
    :plot(plot) => {
      if thread_from(ground, plot) is some(thread) { return [thread] }
      piece = ground.get(plot) else return []
      all_threads(ground).filter(it => it.example.is_lesson_of(plot, piece.generation))
    }
  }
}

// Lists the plots at both ends of a subject's threads, and the subject's own.
pub fn plots_concerned(ground: Ground, examples: [Example], subject: Subject) -> List<Plot> {
  own: List<Plot> = match subject {
    :plot(plot) => [plot]
    :custom(first, second) =>
      examples.filter(it => it.shows(first, second)).flat_map(it => it.plots())
  }

  threaded = threads_of(ground, subject).flat_map(it => it.example.plots() + [it.plot])
  ground.keys().filter(plot => own.has(plot) or threaded.has(plot))
}
