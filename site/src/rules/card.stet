// The card, on which the children tally the examples.
import ./customs { Example, is_custom, times_seen }
import ./tile { Tile }

pub data Custom { first: Tile, second: Tile, times: Int }

// Lists each pairing that has been seen, with the most frequent first.
pub fn customs_from(examples: [Example]) -> List<Custom> {
  claim every custom in result {
    0 < custom.times == times_seen(examples, custom.first, custom.second)
  }

  claim every at in 1..result.size { result[at - 1].times >= result[at].times }

  // No pairing is left out, and none is listed twice, whichever way round.
  claim every example in examples { lines_for(result, example) == 1 }

  var customs = List<Custom>()
  for at, first in Tile.all {
    for step, second in Tile.all[at..] {
      invariant every example in examples {
        low = min(Int(example.tile), Int(example.neighbor))
        high = max(Int(example.tile), Int(example.neighbor))
        lines_for(customs, example) == Int(low < at or (low == at and high < at + step))
      }

      times = times_seen(examples, first, second)
      if times > 0 { customs.push(Custom { first, second, times }) }
    }
  }

  customs.sorted_by(custom => -custom.times)
}

spec fn lines_for(customs: [Custom], example: Example) -> Int {
  customs.count(custom => example.shows(custom.first, custom.second))
}
