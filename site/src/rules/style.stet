// The family style is whatever the town has most of, and whatever its builders copied most.
import ./amendments { Amendment, is_struck }
import ./card { customs_from }
import ./customs { times_seen }
import ./ground { Ground }
import ./land { Plot }
import ./pairing { Pairing }
import ./tile { Tile }
import ./trace { all_threads, threads_of }

pub data Share { tile: Tile, count: Int }

// Counts each kind of tile that stands in a district, or in the whole town if that's none.
pub fn census(ground: Ground, district: Int? = none) -> List<Share> {
  claim every share in result { 0 < share.count == standing(ground, share.tile, district) }
  claim every tile: Tile {
    if standing(ground, tile, district) > 0 {
      any share in result { share.tile == tile }
    }
  }

  claim result.all_distinct(share => share.tile)

  shares = Tile.all.map(tile => {
    count = ground.count(
      (plot, piece) => piece.tile() == tile and (district is none or plot.district() == district)
    )
    Share { tile, count }
  })

  shares.filter(share => share.count > 0)
}

spec fn standing(ground: Ground, tile: Tile, district: Int?) -> Int {
  ground.count(
    (plot, piece) => piece.tile() == tile and (district is none or plot.district() == district)
  )
}

// A style is named for its two commonest tiles. Lanes don't count, since nearly every town has
// many.
pub fn style_name(ground: Ground) -> Text {
  shares = census(ground).filter(share => share.tile != :lane).sorted_by(share => -share.count)
  match shares {
    [] => "The Wandering Lane Style"
    [only] => "The Plain {only.tile.label} Style"
    [first, second, ..] => "The {first.tile.label} and {second.tile.label} Style"
  }
}

// A custom, and the number of tiles that it inspired.
pub data Favorite { pairing: Pairing, copies: Int }

// Finds the unstruck custom that inspired the most tiles.
pub fn favorite_custom(ground: Ground, amendments: [Amendment]) -> Favorite? {
  spec copied = all_threads(ground).map(thread => thread.example)
  claim (result is none) == every example in copied { is_struck(amendments, example.pairing()) }
  claim if result is some(favorite) {
    not is_struck(amendments, favorite.pairing)
      and 0 < favorite.copies == times_seen(copied, favorite.pairing)
      and every example in copied {
        is_struck(amendments, example.pairing())
          or times_seen(copied, example.pairing()) <= favorite.copies
      }
  }

  // This tallies the copies as the card tallies examples.
  customs = customs_from(all_threads(ground).map(thread => thread.example), amendments)
  prove every example in copied {
    any custom in customs { custom.pairing == example.pairing() }
  }

  prove every example in copied {
    any custom in customs {
      custom.times == times_seen(copied, example.pairing())
        and custom.is_struck() == is_struck(amendments, example.pairing())
    }
  }

  prove every later in 0..customs.size {
    every earlier in 0..later { customs[earlier].times >= customs[later].times }
  }

  most_copied = try customs.first_where(custom => not custom.is_struck())
  Favorite { pairing: most_copied.pairing, copies: most_copied.times }
}

// Finds the player's tile that inspired the most others.
pub fn heirloom(ground: Ground) -> Plot? {
  spec most_heirs = if result is some(found) { threads_of(ground, :plot(found)).size } else { 0 }
  claim if result is some(found) { ground.get(found)?.is_players() == true and most_heirs > 0 }
  claim every plot, piece in ground {
    if piece.is_players() { threads_of(ground, :plot(plot)).size <= most_heirs }
  }

  threads = all_threads(ground)
  var best: Plot? = none, most = 0
  for plot, piece in ground {
    invariant most == if best is some(found) { threads_of(ground, :plot(found)).size } else { 0 }
    invariant every seen, other in ground {
      if other.is_players() and not _rest.has(seen) { threads_of(ground, :plot(seen)).size <= most }
    }

    :placed(tile) = piece.work else continue
    heirs = threads.count(thread => thread.example.has_on(plot, tile))
    if heirs > most { (best, most) = (plot, heirs) }
  }

  best
}
