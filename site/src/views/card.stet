import ../rules/card { Custom }
import ../state/game
import ../words
import ./tile_icon { TileIcon }

// There's room for this many marks on a line. The number beside them is always the full count.
const most_tally_marks = 15

pub view Card() {
  <section class="index-card" aria-label="The card"><Customs/></section>
}

view Customs() {
  <h3>"What we noticed"</h3>
  if game.customs.is_empty() {
    <p class="aside">"Nothing yet. Put two tiles side by side."</p>
  }
  <ul>
    for custom in game.customs key (custom.first, custom.second) { <CustomLine custom={custom}/> }
  </ul>
}

view CustomLine(custom: Custom) {
  <li class="custom">
    <TileIcon tile={custom.first}/>
    <TileIcon tile={custom.second}/>
    <span class="pairing">{words.pairing(custom.first, custom.second)}</span>
    <svg class="tally" viewBox="0 0 66 20" aria-hidden="true">
      <path d={tally_marks(custom.times)}/>
    </svg>
    <span class="times">{custom.times}</span>
  </li>
}

// Every fifth mark strikes through the four before it.
fn tally_marks(times: Int) -> Text {
  var path = ""
  for mark in 0..min(times, most_tally_marks) {
    left = mark / 5 * 22 + 3
    path.add(
      if mark % 5 == 4 {
        "M{left - 2} 14 l17 -8"
      } else {
        "M{left + mark % 5 * 4} {3 + mark % 2} l1 13"
      }
    )
  }

  path
}
