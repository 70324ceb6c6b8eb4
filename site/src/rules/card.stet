// The card, on which the children tally the examples.
import ./customs { Example, is_custom, times_seen }
import ./tile { Tile }

pub data Custom { first: Tile, second: Tile, times: Int }

// Lists each pairing that has been seen, with the most frequent first.
pub fn customs_from(examples: [Example]) -> List<Custom> {
  claim every custom in result {
    0 < custom.times == times_seen(examples, custom.first, custom.second)
  }

  claim every at in 1..result.size { result[at - 1].times >= result[at].times }

  var customs = List<Custom>()
  for at, first in Tile.all {
    for second in Tile.all[at..] {
      times = times_seen(examples, first, second)
      if times > 0 { customs.push(Custom { first, second, times }) }
    }
  }

  customs.sorted_by(custom => -custom.times)
}
