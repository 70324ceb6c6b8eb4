// The back of the card, where the player's corrections, strikes and restorings are written down.
import icons { Icon }
import ../chapters { chapter_of }
import ../rules/amendments { Amendment }
import ../rules/trace { Subject }
import ../state/figures
import ../state/game
import ../words
import ./handwriting { Handwriting }
import ./note { Traceable }
import ./tile_icon { TileIcon }

pub view Amendments() {
  live count = game.town.amendments.size

  if @count == 0 {
    <p class="aside">
      "None yet. When you correct the builders, it’s written here for the generations after them."
    </p>
  }
  <ul class="ruled">
    for age, amendment in game.town.amendments.reversed() key (@count - age) {
      <li>
        <Traceable subject={subject_of(amendment)}>
          <AmendmentLine amendment={amendment} number={@count - age} is_newest={age == 0}/>
        </Traceable>
      </li>
    }
  </ul>
}

fn subject_of(amendment: Amendment) -> Subject {
  match amendment.change {
    :correction(correction) => :plot(correction.plot)
    :strike(pairing) | :restoring(pairing) => :custom(pairing)
  }
}

view AmendmentLine(amendment: Amendment, number: Int, is_newest: Bool) {
  <span class="amendment">
    match amendment.change {
      :correction(correction) => <TileIcon tile={correction.tile}/>
      :strike(_) => <span class="mark"><Icon name={icons.strikethrough}/></span>
      :restoring(_) => <span class="mark"><Icon name={icons.rotate_ccw}/></span>
    }
    <span>
      <small>"No. {number}, to {chapter_of(amendment.generation).builders}"</small>
      <Handwriting
        text={words.amendment(amendment, figures.card_examples, game.town.amendments)}
        is_wet={is_newest}
      />
    </span>
  </span>
}
