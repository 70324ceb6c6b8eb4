// The town that's being played, and its save. moves.stet, builders.stet and history.stet change it
// through the functions here, and app.stet has the claims about who may.
import storage
import widgets/toasts
import ../rules/sketch { doorstep_plan, hamlet_from }
import ../rules/town { Town }
import ./other_tabs
import ./press

pub type Phase = founding | building | correcting | finished

// Earlier versions of the page kept the town here, where a crash could take a minute of it. It's
// only read, and only counts until there's a newer save.
live older = storage.slot("town", hamlet_from(doorstep_plan))

live saved =
  storage.slot("town", @older.value, area: :unsent, on.outside_change: other_tabs.follow())

pub live town = @saved.value

pub live phase: Phase = if @town.is_founding() {
  :founding
} else if @town.is_finished() {
  :finished
} else if @town.is_building() {
  :building
} else {
  :correcting
}

task report_lost_town {
  run while @saved.is_unreadable or (@saved.found is none and @older.is_unreadable)

  notice = "Your saved town couldn’t be read, so this one has taken its place."
  toasts.show(notice, kind: :error, duration: 0s)
}

// Changes the town and saves it. This alone makes no step of Undo.
pub fn change<E>(make_change: fn(edit Town) fails E) fails E {
  var changed = current_town() else return
  make_change(edit changed)
  save_change(changed)
}

fn save_change(changed: Town) {
  @saved.set(changed)
  other_tabs.lead()
}

// Only Undo, Redo and New town may use this, since it can take away the player's tiles.
pub fn swap_town(choose: fn(edit Town)) {
  var chosen = current_town() else return
  choose(edit chosen)
  @saved.set(chosen)
  other_tabs.lead()
  press.cut_off_stroke()
}

// A tab can miss another's save, as when the browser has frozen it. It then catches up and returns
// none, since whatever was asked of it was meant for a town that has moved on.
fn current_town() -> Town? {
  shown = copy @town
  @saved.read_again()
  if @town == shown { shown } else { none }
}
