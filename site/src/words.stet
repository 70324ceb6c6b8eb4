// The sentences that the page makes from the town.
import ./rules/amendments { Amendment, Correction, inherited_by, unstruck }
import ./rules/customs { Example }
import ./rules/pairing { Pairing }
import ./rules/style { Share }
import ./rules/tile { Tile }
import ./rules/town { Generation, Refusal }

pub fn capitalized(text: Str) -> Text { text[..1].upper_ascii() + text[1..] }

pub fn pairing(of: Pairing) -> Text {
  place = if of.first == of.second { "side by side" } else { "beside {of.second.plural}" }
  "{capitalized(of.first.plural)} {place}"
}

// Names each kind once, as in "cottages, lanes and ponds".
pub fn kinds(tiles: [Tile]) -> Text {
  listed(Tile.all.filter(tile => tiles.has(tile)).map(tile => "{tile.plural}"))
}

pub fn listed(names: [Text]) -> Text {
  if names.size < 2 { return names.join("") }
  "{names[..names.size - 1].join(", ")} and {names[names.size - 1]}"
}

pub fn amendment(written: Amendment, examples: [Example], amendments: [Amendment]) -> Text {
  claim never panics

  match written.change {
    :correction(correction) => lesson(correction, written.generation, examples, amendments)
    :strike(it) => "Never again, my loves. I strike out {pairing(it).lower_ascii()}."
    :restoring(it) => "I was too hasty. I restore {pairing(it).lower_ascii()}."
  }
}

// It recommends what the next generation inherits unstruck, so its words are settled once it's
// handed on.
fn lesson(
  correction: Correction,
  generation: Generation,
  examples: [Example],
  amendments: [Amendment],
) -> Text {
  made = examples.filter(example => example.is_lesson_of(correction.plot, generation))
  lessons = unstruck(made, inherited_by(amendments, generation + 1))
  neighbors = lessons.map(it => if it.plot == correction.plot { it.neighbor } else { it.tile })
  if neighbors.is_empty() { return advice(correction) }
  "{advice(correction)} It can go beside {kinds(neighbors)}."
}

// The wording varies with the plot, so that Grandmother doesn't always say the same thing.
fn advice(correction: Correction) -> Text {
  wanted = correction.tile.one
  is_even = (Int(correction.plot.q) + correction.plot.r) % 2 == 0
  match correction.replaced {
    some(wrong) if is_even => "No, dear. {capitalized(wanted)} here, not {wrong.one}."
    some(wrong) => "Not {wrong.one}, my loves, but {wanted}."
    none if is_even => "When nothing fits, try {wanted}."
    none => "I would put {wanted} on that green."
  }
}

pub fn refusal(reason: Refusal, tile: Tile) -> Text {
  match reason {
    :not_our_land => "That isn’t the family’s land."
    :nothing_to_study => "Put two tiles side by side first."
    :occupied => "Something stands there already."
    :players_tile => "You placed that one yourself, so it stays for good."
    :already_so => "That’s {tile.one} already."
    :still_building => "Let them finish first, or hurry them along."
    :finished => "The town is finished."
    :not_handed_on => "Let the children build first."
    :not_on_the_card => "That isn’t on the card."
    :not_struck => "That line isn’t struck."
    :already_struck => "That line is struck already."
  }
}

pub fn motto(favorite: Pairing) -> Text { "When in doubt, {pairing(favorite).lower_ascii()}." }

pub fn share(part: Share) -> Text { part.count.with_noun(part.tile.name, part.tile.plural) }
