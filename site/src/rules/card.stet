// The card, on which the children tally the examples.
import ./amendments { Amendment, is_struck, struck_in }
import ./customs { Example, times_seen }
import ./pairing { Pairing }
import ./tile { Tile }
import ./town { Generation }

// If the line stands struck, `struck_in` is the generation to whom it was last struck.
pub data Custom { pairing: Pairing, times: Int, struck_in: Generation? }

pub fn Custom.is_struck(self) -> Bool { @struck_in is not none }

// Lists each pairing that has been seen or stands struck, with the most frequent first.
pub fn customs_from(examples: [Example], amendments: [Amendment]) -> List<Custom> {
  claim every custom in result {
    custom.times == times_seen(examples, custom.pairing)
      and custom.struck_in == struck_in(amendments, custom.pairing)
      and (custom.times > 0 or custom.is_struck())
  }

  claim every at in 1..result.size { result[at - 1].times >= result[at].times }

  // No pairing is left out, and none is listed twice, whichever way round.
  claim every example in examples { lines_for(result, example.pairing()) == 1 }
  claim every pairing: Pairing {
    if is_struck(amendments, pairing) { lines_for(result, pairing) == 1 }
  }

  var customs = List<Custom>()
  for at, first in Tile.all {
    for step, second in Tile.all[at..] {
      invariant every it: Pairing {
        (low, high) = (Int(it.first), Int(it.second))
        is_due = times_seen(examples, it) > 0 or is_struck(amendments, it)
        lines_for(customs, it) == Int(is_due and (low < at or (low == at and high < at + step)))
      }

      pairing = Pairing(first, second)
      times = times_seen(examples, pairing)
      custom = Custom { pairing, times, struck_in: struck_in(amendments, pairing) }
      if times > 0 or custom.is_struck() { customs.push(custom) }
    }
  }

  customs.sorted_by(custom => -custom.times)
}

spec fn lines_for(customs: [Custom], pairing: Pairing) -> Int {
  customs.count(custom => custom.pairing == pairing)
}

// A pairing that a correction would make, and how it stands on the card.
pub data Prospect { pairing: Pairing, standing: Standing }

pub type Standing = listed | new | struck

// Lists the pairings that a tile would make with those around it, each once.
pub fn prospects(card: [Custom], tile: Tile, around: [Tile]) -> List<Prospect> {
  claim every pairing: Pairing {
    result.any(it => it.pairing == pairing) == around.any(it => Pairing(tile, it) == pairing)
  }

  claim result.all_distinct(it => it.pairing)
  claim every it in result { it.standing == standing_on(card, it.pairing) }

  Tile.all.filter(kind => around.has(kind)).map(kind => {
    pairing = Pairing(tile, kind)
    Prospect { pairing, standing: standing_on(card, pairing) }
  })
}

fn standing_on(card: [Custom], pairing: Pairing) -> Standing {
  claim (result == :new) == (lines_for(card, pairing) == 0)
  claim result == :new or any line in card {
    line.pairing == pairing and line.is_struck() == (result == :struck)
  }

  found = card.first_where(custom => custom.pairing == pairing) else return :new
  if found.is_struck() { :struck } else { :listed }
}
