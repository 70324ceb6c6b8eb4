import ./ground { tile_at }
import ./helpers { fill_bare_plots, grown }
import ./sketch { Sketch, hamlet_from }

test "each builder's tile leads to two of Grandmother's, and both lead back to it" {
  town = grown(hamlet_from(Sketch.mill_pond.plan), 7)
  threads = all_threads(town.ground)
  expect threads.size == 222 - town.ground.count((_, piece) => piece.is_green())
  for thread in threads {
    sources = thread.example.plots()
    expect sources.any(source => tile_at(town.ground, source) == tile_at(town.ground, thread.plot))
    for source in sources {
      expect source.district() == 0 and threads_of(town.ground, :plot(source)).has(thread)
    }
  }
}

test "a green inspires nothing" {
  town = grown(hamlet_from(Sketch.high_street.plan), 7)
  for plot, piece in town.ground {
    if piece.is_green() {
      expect plots_concerned(town.ground, town.examples, :plot(plot)) == [plot]
    }
  }
}

test "a correction isn't credited with the copies of the tile that it replaced" {
  var town = hamlet_from("l l")
  town.hand_on()
  fill_bare_plots(edit town)
  town.correct(Plot(5, 0), :pond)
  town.hand_on()
  town.build(Plot(1, 3), 2)
  fill_bare_plots(edit town)
  replaced = (thread_from(town.ground, Plot(1, 3)) else panic("it's a green")).example.neighbor_plot
  town.correct(replaced, :well)
  expect threads_of(town.ground, :plot(replaced)).is_empty()
}
