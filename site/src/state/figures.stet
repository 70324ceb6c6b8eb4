// What the views work out from the town.
import ../rules/card { customs_from }
import ../rules/trace { Thread, thread_from }
import ./game

pub live card_examples = game.town.card_examples()
pub live customs = customs_from(@card_examples, game.town.amendments)

pub live can_hand_on =
  game.phase == :correcting or (game.phase == :founding and not @card_examples.is_empty())

pub live corrections = game.town.amendments.count(it => it.change is :correction(_))
pub live is_amended = game.town.amendments.last()?.generation == game.town.generation

// These are the plots where this generation asks for help.
pub live new_greens = game.town.ground.keys().filter(plot => {
  game.town.ground.get(plot) is some(piece)
    and piece.is_green()
    and piece.generation == game.town.generation
})

// While the builders are at work, this ties their last piece to its example.
pub live latest_thread: Thread? = if game.phase == :building
    and game.town.ground.keys().last() is some(plot)
    and game.town.ground[plot].generation == game.town.generation {
  thread_from(game.town.ground, plot)
} else {
  none
}
