import json { Json }
import ./tile { Tile }

// Two kinds of tile side by side. A pairing has no direction, so they're kept in the tools' order.
pub data Pairing { first: Tile, second: Tile } where Int(first) <= Int(second)
pub Pairing is Json

pub fn Pairing.new(a: Tile, b: Tile) -> Pairing {
  claim (result.first, result.second) == (a, b) or (result.first, result.second) == (b, a)

  if Int(a) <= Int(b) { Pairing { first: a, second: b } } else { Pairing { first: b, second: a } }
}
