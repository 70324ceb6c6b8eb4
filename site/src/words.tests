import ./rules/amendments { Change }
import ./rules/helpers { corrected }
import ./rules/land { Plot }
import ./rules/pairing { Pairing }
import ./views/handwriting { can_write }

fn beside(plot: Plot, neighbor: Tile) -> Example {
  Example { plot, tile: :well, neighbor_plot: Plot(9, 9), neighbor, generation: 1 }
}

test "an amendment names each kind of its own neighbors once" {
  plot = Plot(0, 0)
  examples = [
    beside(plot, :pond),
    beside(plot, :lane),
    beside(plot, :pond),
    beside(plot, :cottage),
    beside(Plot(1, 0), :field),
  ]
  expect amendment(corrected(plot, :well, :orchard, 1), examples, [])
    == "No, dear. A well here, not an orchard. It can go beside cottages, lanes and ponds."
}

test "Grandmother can write any amendment" (
  q: i8,
  tile: Tile,
  replaced: Tile?,
  neighbors: List<Tile>,
) {
  plot = Plot(q, 0)
  examples = neighbors.map(neighbor => beside(plot, neighbor))
  expect can_write(amendment(corrected(plot, tile, replaced, 1), examples, []))
}

test "the wording is chosen without overflow, wherever the plot is" {
  plot = Plot(2147483647, 2147483647)
  expect amendment(corrected(plot, :pond, none, 1), [], []) == "When nothing fits, try a pond."
}

test "two corrections that share a side each mention the other" {
  second = corrected(Plot(9, 9), :pond, none, 1)
  expect amendment(second, [beside(Plot(8, 9), :pond)], []).ends_with("It can go beside wells.")
  expect amendment(Amendment { ..second, generation: 2 }, [beside(Plot(8, 9), :lane)], [])
    == "When nothing fits, try a pond."
}

test "she can write any motto" (favorite: Pairing) { expect can_write(motto(favorite)) }

test "she can write any strike or restoring" (a: Tile, b: Tile) {
  for change in [Change.strike(Pairing(a, b)), Change.restoring(Pairing(a, b))] {
    text = amendment(Amendment { change, generation: 1 }, [], [])
    expect can_write(text) and text.contains(a.plural) and text.contains(b.plural)
  }
}

test "a correction recommends what's unstruck when it's handed on, whatever happens later" {
  plot = Plot(0, 0)
  (written, examples) =
    (corrected(plot, :well, none, 1), [beside(plot, :pond), beside(plot, :lane)])
  (strike, restoring) =
    (Change.strike(Pairing(:well, :pond)), Change.restoring(Pairing(:well, :pond)))
  struck = Amendment { change: strike, generation: 1 }
  cases: List<(List<Amendment>, Text)> = [
    ([struck], "lanes"),
    ([struck, Amendment { change: restoring, generation: 1 }], "lanes and ponds"),
    ([struck, Amendment { change: restoring, generation: 2 }], "lanes"),
    ([Amendment { change: strike, generation: 2 }], "lanes and ponds"),
  ]

  for (others, named) in cases {
    expect amendment(written, examples, [written] + others)
      == "When nothing fits, try a well. It can go beside {named}."
  }
}
