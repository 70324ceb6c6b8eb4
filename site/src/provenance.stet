// Tells the story of whatever is being traced.
import ./chapters { chapter_of }
import ./rules/amendments { hindrances, inherited_by }
import ./rules/customs { Example, Idea, times_seen }
import ./rules/ground { tile_at }
import ./rules/land { Plot }
import ./rules/piece { Piece }
import ./rules/tile { Tile }
import ./rules/town { Town }
import ./rules/trace { Subject, threads_of }
import ./words { capitalized, kinds, listed, pairing }

pub data Provenance { title: Text, story: Text }

pub fn provenance_of(town: Town, card_examples: [Example], subject: Subject) -> Provenance? {
  claim never panics

  legacy = legacy_of(threads_of(town.ground, subject).size)
  match subject {
    :plot(plot) => of_piece(town, plot, try town.ground.get(plot), legacy)
    :custom(asked) => {
      times = times_seen(card_examples, asked)
      story = "You set {times.with_noun("example", "examples")} of this custom. {legacy}"
      Provenance { title: pairing(asked), story }
    }
  }
}

fn of_piece(town: Town, plot: Plot, piece: Piece, legacy: Str) -> Provenance {
  builders = chapter_of(piece.generation).builders
  story = match piece.work {
    :placed(_) if piece.generation == 0 => "You placed it yourself. {legacy}"
    :placed(_) => "You placed it with {amendment_at(town, plot)}. {legacy}"
    :built(idea) => "{builders} laid it, {inspiration(town, idea)}"
    :green(around) => "{builders} {excuse(town, piece.generation, around)}"
  }

  Provenance { title: plot_name(town, plot), story }
}

// A green is explained by the card as its builders had it, so later amendments don't change this.
fn excuse(town: Town, generation: Int, around: [Tile]) -> Text {
  if around.is_empty() { return "had nothing to copy, since every custom was struck." }
  known = town.examples.filter(example => example.generation < generation)
  struck = hindrances(known, inherited_by(town.amendments, generation), around)
  if not struck.is_empty() {
    names = struck.map(it => "“{pairing(it)}”")
    return "would have built here, but you had struck {listed(names)}."
  }

  together = if Tile.all.count(tile => around.has(tile)) > 1 { " at once" } else { "" }
  "knew of nothing that goes beside {kinds(around)}{together}."
}

// Names a plot by what stands on it, as in "A pond in Southfold".
pub fn plot_name(town: Town, plot: Plot) -> Text {
  district = chapter_of(plot.district() else return "Countryside").district
  piece = town.ground.get(plot) else return "Bare ground in {district}"
  "{capitalized(piece.tile()?.one else "a green")} in {district}"
}

fn inspiration(town: Town, idea: Idea) -> Text {
  example = idea.example
  partner = if example.tile == idea.tile { example.neighbor } else { example.tile }
  is_intact = tile_at(town.ground, example.neighbor_plot) == example.neighbor
  since = if is_intact { "" } else { " You have since replaced that {example.neighbor.name}." }
  "remembering {idea.tile.one} beside {partner.one} in {source_of(town, example)}.{since}"
}

fn source_of(town: Town, example: Example) -> Text {
  if example.generation == 0 { "Grandmother’s hamlet" } else { amendment_at(town, example.plot) }
}

fn amendment_at(town: Town, plot: Plot) -> Text {
  index = town.amendments.find_where(it => it.corrects(plot)) else return "an amendment"
  "amendment no. {index + 1}"
}

fn legacy_of(heirs: Int) -> Text {
  if heirs == 0 {
    "Nobody has copied it."
  } else {
    "It has inspired {heirs.with_noun("piece", "pieces")}."
  }
}
