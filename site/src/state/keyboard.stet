// Playing with the keyboard.
import widgets/shortcuts { Command, Listener }
import ../rules/land { Plot, district_centers }
import ../rules/tile { Tile }
import ./game
import ./hand { Tool }
import ./history
import ./inquiry
import ./press
import ./viewport

pub type Shortcut = pick_up(Tool) | undo | redo | zoom_in | zoom_out | close_trace

pub live commands: List<Command<Shortcut>> = Tile.all.map(tile => command_for(tile)) + [
  Command { id: Shortcut.pick_up(:trace), label: "Clear or trace", keys: "0" },
  Command { id: Shortcut.undo, label: "Undo", keys: "mod+z" },
  Command { id: Shortcut.redo, label: "Redo", keys: "mod+shift+z" },
  Command { id: Shortcut.zoom_in, label: "Zoom in", keys: "plus" },
  Command { id: Shortcut.zoom_out, label: "Zoom out", keys: "-" },
  Command { id: Shortcut.close_trace, label: "Close the note", keys: "escape" },
]

// Many keyboards need Shift for a plus. Help doesn't have to list that.
live heard_commands =
  @commands + [Command { id: Shortcut.zoom_in, label: "Zoom in", keys: "shift+plus" }]

var listener = Listener()

fn command_for(tile: Tile) -> Command<Shortcut> {
  Command { id: Shortcut.pick_up(:place(tile)), label: tile.label, keys: "{Int(tile) + 1}" }
}

pub fn press_anywhere(event: KeyEvent) {
  shortcut = @listener.press(event, @heard_commands) else return
  match shortcut {
    :pick_up(tool) => hand.pick_up(tool)
    :undo => history.step_back()
    :redo => history.step_forward()
    :zoom_in => viewport.zoom(1.5)
    :zoom_out => viewport.zoom(1.0 / 1.5)
    :close_trace => inquiry.close()
  }
}

pub fn press_on_map(event: KeyEvent) {
  if event.ctrl or event.alt or event.meta { return }
  if event.key is "Enter" | " " {
    press.begin_stroke()
    if hand.cursor is some(plot) and press.is_fresh(event) {
      viewport.bring_into_view(plot)
      hand.use_tool()
    }
  } else if event.key.starts_with("Arrow") {
    move_cursor(event.key)
  } else {
    return
  }

  event.prevent_default()
}

// The first press puts the cursor in the middle of the newest district.
fn move_cursor(key: Str) {
  generation = game.town.generation
  next = match hand.cursor {
    some(plot) => step_from(plot, key)
    none => district_centers.get(generation) else Plot(0, 0)
  }

  if not next.is_open_to(generation) { return }
  hand.point_at(:plot(next))
  viewport.bring_into_view(next)
}

// Each row is set half a plot over from the last, so going straight up or down is a zigzag.
fn step_from(plot: Plot, key: Str) -> Plot {
  zig = Int(plot.r).floor_mod(2)
  match key {
    "ArrowLeft" => Plot(plot.q - 1, plot.r)
    "ArrowRight" => Plot(plot.q + 1, plot.r)
    "ArrowUp" => Plot(plot.q + zig, plot.r - 1)
    else => Plot(plot.q + zig - 1, plot.r + 1)
  }
}
