import ./ground { tile_at }
import ./helpers { grown }
import ./sketch { Sketch, hamlet_from }

test "each builder's tile leads to two of Grandmother's, and both lead back to it" {
  town = grown(hamlet_from(Sketch.mill_pond.plan), 7)
  threads = all_threads(town.ground)
  expect threads.size == 222 - town.ground.count((_, piece) => piece.is_green())
  for thread in threads {
    sources = thread.example.plots()
    expect sources.any(source => tile_at(town.ground, source) == tile_at(town.ground, thread.plot))
    for source in sources {
      expect source.district() == 0 and threads_of(town.ground, :plot(source)).has(thread)
    }
  }
}

test "a green inspires nothing" {
  town = grown(hamlet_from(Sketch.high_street.plan), 7)
  for plot, piece in town.ground {
    if piece.is_green() {
      expect plots_concerned(town.ground, town.examples, :plot(plot)) == [plot]
    }
  }
}
