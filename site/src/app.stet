import widgets/dialog
import widgets/toasts
import widgets/tooltips
import ./rules/town { Town }
import ./state/game
import ./state/keyboard
import ./views/card { Card }
import ./views/map { TownMap }
import ./views/masthead { Masthead }
import ./views/note { Note }
import ./views/story { Story }
import ./views/toolbox { Toolbox }

// The builders lay nothing but by a fair draw.
claim never uses Town.build except [game.draw_from_hat]

view Page() {
  <main class="page light" on.keydown={keyboard.press_anywhere(event)}>
    <Masthead/>
    <div class="board">
      <div class="land" class.evening={game.phase == :finished}><TownMap/></div>
      if game.phase != :finished { <Toolbox/> }
    </div>
    <aside class="desk"><Story/><Card/><Note/></aside>
    <dialog.ConfirmDialog/>
    <toasts.ToastList/>
    <tooltips.Tooltips/>
  </main>
}
