import widgets/toasts
import ./views/card { Card }
import ./views/map { TownMap }
import ./views/story { Story }
import ./views/toolbox { Toolbox }

view Page() {
  <main class="page light">
    <header class="masthead"><h1>"The Way Grandmother Built"</h1></header>
    <div class="board">
      <div class="land"><TownMap/></div>
      <Toolbox/>
    </div>
    <aside class="desk"><Story/><Card/></aside>
    <toasts.ToastList/>
  </main>
}
