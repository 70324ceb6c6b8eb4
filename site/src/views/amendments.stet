// The back of the card, where the player's corrections are written down.
import ../chapters { chapter_of }
import ../state/game
import ../words
import ./handwriting { Handwriting }
import ./tile_icon { TileIcon }

pub view Amendments() {
  live count = game.town.amendments.size

  if @count == 0 {
    <p class="aside">
      "None yet. When you correct the builders, it’s written here for the generations after them."
    </p>
  }
  <ul class="ruled">
    for age, amendment in game.town.amendments.reversed() key amendment.plot {
      <li class="amendment">
        <TileIcon tile={amendment.tile}/>
        <span>
          <small>"No. {@count - age}, to {chapter_of(amendment.generation).builders}"</small>
          <Handwriting text={words.amendment(amendment, game.examples)} is_wet={age == 0}/>
        </span>
      </li>
    }
  </ul>
}
