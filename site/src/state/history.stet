// Undo and Redo, and New town, which Undo can also take back.
import extra/undo { History }
import ../rules/sketch { doorstep_plan, hamlet_from }
import ../rules/town { Town }
import ./game

var steps = History<Town>.new(max_steps: 200)

pub live can_undo = @steps.can_undo()
pub live can_redo = @steps.can_redo()

// Makes a change that Undo can take back. The builders' pieces aren't steps of their own, so they
// go with the handing on, or the try, that set them to work.
pub fn take_step<E>(make_change: fn(edit Town) fails E) fails E {
  game.change(it => {
    before = copy it
    make_change(edit it)
    if it != before { @steps.record(before) }
  })
}

pub fn step_back() { game.swap_town(it => @steps.undo(edit it)) }

pub fn step_forward() { game.swap_town(it => @steps.redo(edit it)) }

pub fn start_again() {
  game.swap_town(it => @steps.change(edit it, town => town = hamlet_from(doorstep_plan)))
}

pub fn forget() { @steps.clear() }
