// The question that New town and Build another both ask.
import widgets/dialog
import ../state/history

pub fn ask_to_start_again() {
  detail =
    "This town and its card will be lost. Undo can bring them back, until you leave the page."
  if await dialog.confirm("Start a new town?", detail: detail, accept: "Start again") {
    history.start_again()
  }
}
