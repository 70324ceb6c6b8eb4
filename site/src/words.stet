// The sentences that the page makes from the town.
import ./rules/tile { Tile }

pub fn capitalized(text: Str) -> Text { text[..1].upper_ascii() + text[1..] }

pub fn pairing(first: Tile, second: Tile) -> Text {
  place = if first == second { "side by side" } else { "beside {second.plural}" }
  "{capitalized(first.plural)} {place}"
}
