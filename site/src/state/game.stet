// The town that's being played. Every change goes through the rules in rules/town.
import storage
import extra/undo { History }
import widgets/toasts
import ../rules/ground { tile_at }
import ../rules/land { Plot }
import ../rules/pairing { Pairing }
import ../rules/planner { next_plot }
import ../rules/sketch { Sketch, doorstep_plan, hamlet_from }
import ../rules/tile { Tile }
import ../rules/town { Town, carries_on }
import ./figures
import ./press

const time_to_study = 900ms
const time_to_lay_a_piece = 200ms

// This is well over the second by which a browser may delay a hidden tab's timers.
const time_to_take_over = 3s

// This is so much larger than any hat that each idea is as good as equally likely.
const luck_range = 1_000_000_000

pub type Phase = founding | building | correcting | finished

var history = History<Town>.new(max_steps: 200)

// Only the tab that saved last builds. If two did, they would save over each other's pieces.
var is_watching = false

// Earlier versions of the page kept the town here, where a crash could take a minute of it. It's
// only read, and only counts until there's a newer save.
live older = storage.slot("town", hamlet_from(doorstep_plan))

live saved =
  storage.slot("town", @older.value, area: :unsent, on.outside_change: follow_other_tab())

pub live town = @saved.value
pub live can_undo = @history.can_undo()
pub live can_redo = @history.can_redo()

pub live phase: Phase = if @town.is_founding() {
  :founding
} else if @town.is_finished() {
  :finished
} else if @town.is_building() {
  :building
} else {
  :correcting
}

task report_lost_town {
  run while @saved.is_unreadable or (@saved.found is none and @older.is_unreadable)

  notice = "Your saved town couldn’t be read, so this one has taken its place."
  toasts.show(notice, kind: :error, duration: 0s)
}

// These four are aimed at a plot or a line, and would mean something else in another town, where
// Strike may even have become Restore. So they go by the stroke.

pub fn lay_out(plot: Plot, tile: Tile?) {
  if not (@town.is_founding() and plot.is_open_to(0)) or tile_at(@town.ground, plot) == tile {
    return
  }

  change_by_stroke(it => {
    it.lay_out(plot, tile)
    press.notice_paint()
  })
}

pub fn correct(plot: Plot, tile: Tile) { change_by_stroke(it => it.correct(plot, tile)) }

pub fn strike(pairing: Pairing) { change_by_stroke(it => it.strike(pairing)) }

pub fn restore(pairing: Pairing) { change_by_stroke(it => it.restore(pairing)) }

fn change_by_stroke<E>(make_change: fn(edit Town) fails E) fails E {
  match (press.stroke, @phase) {
    (:cut_off, _) => {}

    // A drag across the hamlet is one step of Undo, however many plots it paints.
    (:painting, :founding) => change(make_change)
    else => take_step(make_change)
  }
}

// The other moves are buttons that aim at nothing within the town. They begin no stroke, and act on
// the town that's shown when they're clicked.

pub fn start_from(start: Sketch) {
  take_step(it => {
    if it.is_founding() { it = hamlet_from(start.plan) }
  })
}

pub fn start_again() {
  swap_town(it => @history.change(edit it, town => town = hamlet_from(doorstep_plan)))
}

pub fn hand_on() {
  if figures.can_hand_on { take_step(it => it.hand_on()) }
}

pub fn try_again() { take_step(it => it.try_again()) }

pub fn step_back() { swap_town(it => @history.undo(edit it)) }

pub fn step_forward() { swap_town(it => @history.redo(edit it)) }

// Makes a change that Undo can take back. The builders' pieces aren't steps of their own, so they
// go with the handing on, or the try, that set them to work.
fn take_step<E>(make_change: fn(edit Town) fails E) fails E {
  change(it => {
    before = copy it
    make_change(edit it)
    if it != before { @history.record(before) }
  })
}

fn change<E>(make_change: fn(edit Town) fails E) fails E {
  var changed = current_town() else return
  make_change(edit changed)
  save_change(changed)
}

fn save_change(changed: Town) {
  @saved.set(changed)
  @is_watching = false
}

// Only Undo, Redo and New town may use this, since it can take away the player's tiles.
fn swap_town(choose: fn(edit Town)) {
  var chosen = current_town() else return
  choose(edit chosen)
  @saved.set(chosen)
  @is_watching = false
  press.cut_off_stroke()
}

fn follow_other_tab() {
  @history.clear()  // Undo would erase what that tab has built.
  @is_watching = true
  press.cut_off_stroke()
}

// A tab can miss another's save, as when the browser has frozen it. It then catches up and returns
// none, since whatever was asked of it was meant for a town that has moved on.
fn current_town() -> Town? {
  shown = copy @town
  @saved.read_again()
  if @town == shown { shown } else { none }
}

task build_district {
  run while @phase == :building and not @is_watching

  await sleep(time_to_study)
  loop {
    change(it => _ = lay_a_piece(edit it))
    await sleep(time_to_lay_a_piece)
  }
}

// A tab that has gone quiet may have been closed. The wait varies, so that of several tabs that are
// watching, only one takes over.
task take_over {
  run while @is_watching
  restart on @town

  await sleep(time_to_take_over + Duration.from_ms(Random.below(1000)))
  @is_watching = false
}

pub fn hurry() {
  change(it => {
    spec before = it
    while lay_a_piece(edit it) {
      invariant carries_on(it, before)
    }
  })
}

// Returns false if the district is already done.
fn lay_a_piece(edit growing: Town) -> Bool {
  claim carries_on(growing, old growing)
  claim result == old growing.is_building()
  claim growing.ground.size == old growing.ground.size + Int(result)
  claim never panics

  plot = next_plot(growing, luck()) else return false
  draw_from_hat(edit growing, plot)
  true
}

fn draw_from_hat(edit growing: Town, plot: Plot) {
  // Each piece gets a new random number, just as it was drawn.
  claim before Town.build(_, _, drawn) {
    any Random.below(range) returned number { number == drawn and range >= 1_000_000_000 }
  }

  claim Random.below.calls.size == 1 and Town.build.calls.size == 1

  growing.build(plot, luck()) catch _ { panic("the planner chose a plot that can't be built on") }
}

fn luck() -> Size { Random.below(luck_range) }
