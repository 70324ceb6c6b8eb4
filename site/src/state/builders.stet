// The builders' turns. They lay a piece at a time, or all the rest at once if they're hurried.
import ../rules/land { Plot }
import ../rules/planner { next_plot }
import ../rules/town { Town, carries_on }
import ./game
import ./other_tabs

const time_to_study = 900ms
const time_to_lay_a_piece = 200ms

// This is so much larger than any hat that each idea is as good as equally likely.
const luck_range = 1_000_000_000

task take_turns {
  run while game.phase == :building and not other_tabs.is_watching

  await sleep(time_to_study)
  loop {
    game.change(it => _ = lay_a_piece(edit it))
    await sleep(time_to_lay_a_piece)
  }
}

pub fn hurry() {
  game.change(it => {
    spec before = it
    while lay_a_piece(edit it) {
      invariant carries_on(it, before)
    }
  })
}

// Returns false if the district is already done.
fn lay_a_piece(edit growing: Town) -> Bool {
  claim carries_on(growing, old growing)
  claim result == old growing.is_building()
  claim growing.ground.size == old growing.ground.size + Int(result)
  claim never panics

  plot = next_plot(growing, luck()) else return false
  draw_from_hat(edit growing, plot)
  true
}

fn draw_from_hat(edit growing: Town, plot: Plot) {
  // Each piece gets a new random number, just as it was drawn.
  claim before Town.build(_, _, drawn) {
    any Random.below(range) returned number { number == drawn and range >= 1_000_000_000 }
  }

  claim Random.below.calls.size == 1 and Town.build.calls.size == 1

  growing.build(plot, luck()) catch _ { panic("the planner chose a plot that can't be built on") }
}

fn luck() -> Size { Random.below(luck_range) }
