// Following the builders' work back to the examples that inspired it.
import ./customs { Example, Idea }
import ./ground { Ground, tile_at }
import ./land { Plot }
import ./pairing { Pairing }

// What the player has asked about.
pub type Subject = plot(Plot) | custom(Pairing)

// A thread runs from a builder's tile to its example.
pub data Thread { plot: Plot, example: Example }

pub fn thread_from(ground: Ground, plot: Plot) -> Thread? {
  :built(idea) = (try ground.get(plot)).work else return none
  Thread { plot, example: idea.example }
}

pub fn all_threads(ground: Ground) -> List<Thread> {
  claim result.all_distinct(thread => thread.plot)

  ground.keys().filter_map(plot => thread_from(ground, plot))
}

// A builder's tile has one thread. A custom or a tile of the player's has one for each piece that
// it inspired.
pub fn threads_of(ground: Ground, subject: Subject) -> List<Thread> {
  claim if subject is :plot(plot) and ground.get(plot)?.work is some(:built(idea)) {
    result == [Thread { plot, example: idea.example }]
  }

  // Every thread is a true one, and no piece has two, so their number is the number of copies.
  claim every thread in result {
    ground.get(thread.plot)?.work is some(:built(idea)) and idea.example == thread.example
  }

  claim result.all_distinct(thread => thread.plot)

  // A line of the card leads to all the pieces that copied that pairing, and to no others.
  claim if subject is :custom(Pairing { first: a, second: b }) {
    every plot, piece in ground {
      if piece.work is :built(Idea { example, .. }) {
        result.has(Thread { plot, example })
          == ((example.tile, example.neighbor) == (a, b)
            or (example.neighbor, example.tile) == (a, b))
      }
    }
  }

  // A tile of the player's leads to every piece whose example has that tile at either end.
  claim if subject is :plot(source) and ground.get(source)?.work is some(:placed(tile)) {
    every plot, piece in ground {
      if piece.work is :built(Idea { example, .. }) {
        result.has(Thread { plot, example })
          == ((example.plot, example.tile) == (source, tile)
            or (example.neighbor_plot, example.neighbor) == (source, tile))
      }
    }
  }

  match subject {
    :custom(pairing) => all_threads(ground).filter(it => it.example.shows(pairing))
    :plot(plot) => {
      if thread_from(ground, plot) is some(thread) { return [thread] }
      tile = tile_at(ground, plot) else return []
      all_threads(ground).filter(it => it.example.has_on(plot, tile))
    }
  }
}

// Lists the plots at both ends of a subject's threads, and the subject's own.
pub fn plots_concerned(ground: Ground, examples: [Example], subject: Subject) -> List<Plot> {
  claim every plot: Plot {
    is_own = match subject {
      :plot(asked) => asked == plot
      :custom(pairing) => any it in examples {
        it.shows(pairing) and (it.plot == plot or it.neighbor_plot == plot)
      }
    }

    is_threaded = any it in threads_of(ground, subject) {
      it.plot == plot or it.example.plot == plot or it.example.neighbor_plot == plot
    }

    result.has(plot) == (ground.has(plot) and (is_own or is_threaded))
  }

  own: List<Plot> = match subject {
    :plot(plot) => [plot]
    :custom(pairing) => examples.filter(it => it.shows(pairing)).flat_map(it => it.plots())
  }

  threaded = threads_of(ground, subject).flat_map(it => it.example.plots() + [it.plot])

  // The prover is slow to see through both flat_maps at once, so this does one of them first.
  prove every plot: Plot {
    threaded.has(plot) == any it in threads_of(ground, subject) {
      it.plot == plot or it.example.plot == plot or it.example.neighbor_plot == plot
    }
  }

  ground.keys().filter(plot => own.has(plot) or threaded.has(plot))
}
