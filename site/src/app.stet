import widgets/dialog
import widgets/toasts
import widgets/tooltips
import ./views/card { Card }
import ./views/map { TownMap }
import ./views/masthead { Masthead }
import ./views/story { Story }
import ./views/toolbox { Toolbox }

view Page() {
  <main class="page light">
    <Masthead/>
    <div class="board">
      <div class="land"><TownMap/></div>
      <Toolbox/>
    </div>
    <aside class="desk"><Story/><Card/></aside>
    <dialog.ConfirmDialog/>
    <toasts.ToastList/>
    <tooltips.Tooltips/>
  </main>
}
