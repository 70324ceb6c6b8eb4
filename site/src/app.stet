import widgets/dialog
import widgets/toasts
import widgets/tooltips
import ./rules/town { Town, carries_on }
import ./state/builders
import ./state/game
import ./state/hand
import ./state/history
import ./state/keyboard
import ./state/moves
import ./state/pointer
import ./state/press
import ./views/card { Card, StrikeButton }
import ./views/map { TownMap }
import ./views/masthead { Masthead }
import ./views/note { Note }
import ./views/story { Story, TryAgainButton }
import ./views/toolbox { Toolbox }

// The builders lay nothing but by a fair draw.
claim never uses Town.build except [builders.draw_from_hat]

// Even in the hamlet, the town changes only by the map, the story's buttons, Strike and Restore,
// and the builders' turns.
claim never uses game.change except [
  pointer.move,
  pointer.lift,
  keyboard.press_on_map,
  Story,
  StrikeButton,
  builders.take_turns,
]

// A correction is for good, so there's just one way to make one. It takes a tap or a key on the
// map, and never a drag or a task. It's made with the tile in hand, on the plot that's outlined.
claim never uses Town.correct except [moves.correct]
claim never uses moves.correct except [pointer.lift, keyboard.press_on_map]
claim before moves.correct(plot, tile) { hand.cursor == plot and hand.tool == :place(tile) }

// Only a line's own button strikes or restores it, so tracing a line never does.
claim never uses Town.strike except [StrikeButton]
claim never uses Town.restore except [StrikeButton]

// A district is cleared only when the player asks.
claim never uses Town.try_again except [TryAgainButton]

// No handler or task changes a tile of the player's, or drops an example or an amendment.
claim before game.save_change(changed) {
  any game.current_town returned some(current) { carries_on(changed, current) }
}

claim never uses Storage.set except [game.save_change, game.swap_town]
claim never uses game.save_change except [game.change]

// The exceptions are Undo and Redo, by their buttons and keys, and New town, once it's confirmed.
claim never uses game.swap_town except [
  history.step_back,
  history.step_forward,
  history.start_again,
]

claim never uses history.step_back except [Masthead, keyboard.press_anywhere]
claim never uses history.step_forward except [Masthead, keyboard.press_anywhere]
claim before history.start_again() { dialog.confirm returned true }

view Page() {
  <main
    class="page light"
    on.keydown={keyboard.press_anywhere(event)}
    on.pointerdown={press.notice_down(event)}
    on.pointerup={press.notice_lift(event)}
  >
    <Masthead/>
    <div class="board">
      <div class="land" class.evening={game.phase == :finished}><TownMap/></div>
      if game.phase != :finished { <Toolbox/> }
    </div>
    <aside class="desk"><Story/><Card/><Note/></aside>
    <dialog.ConfirmDialog/>
    <toasts.ToastList/>
    <tooltips.Tooltips/>
  </main>
}
