// The family style is whatever the town has most of, and whatever its builders copied most.
import ./card { Custom, customs_from }
import ./ground { Ground }
import ./land { Plot }
import ./tile { Tile }
import ./trace { all_threads }

pub data Share { tile: Tile, count: Int }

// Counts each kind of tile that stands in a district, or in the whole town if that's none.
pub fn census(ground: Ground, district: Int? = none) -> List<Share> {
  shares = Tile.all.map(tile => {
    count = ground.count(
      (plot, piece) => piece.tile() == tile and (district is none or plot.district() == district)
    )
    Share { tile, count }
  })

  shares.filter(share => share.count > 0)
}

// A style is named for its two commonest tiles. Lanes don't count, since nearly every town has
// many.
pub fn style_name(ground: Ground) -> Text {
  shares = census(ground).filter(share => share.tile != :lane).sorted_by(share => -share.count)
  match shares {
    [] => "The Wandering Lane Style"
    [only] => "The Plain {only.tile.label} Style"
    [first, second, ..] => "The {first.tile.label} and {second.tile.label} Style"
  }
}

// Finds the custom that inspired the most tiles. Its `times` is how many.
pub fn favorite_custom(ground: Ground) -> Custom? {
  customs_from(all_threads(ground).map(thread => thread.example)).first()
}

// Finds the player's tile that inspired the most others.
pub fn heirloom(ground: Ground) -> Plot? {
  threads = all_threads(ground)
  var best: Plot? = none, most = 0
  for plot, piece in ground {
    if not piece.is_players() { continue }
    heirs = threads.count(thread => thread.example.is_lesson_of(plot, piece.generation))
    if heirs > most { (best, most) = (plot, heirs) }
  }

  best
}
