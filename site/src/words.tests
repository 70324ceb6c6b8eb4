import ./rules/land { Plot }
import ./views/handwriting { can_write }

fn beside(plot: Plot, neighbor: Tile) -> Example {
  Example { plot, tile: :well, neighbor_plot: Plot(9, 9), neighbor, generation: 1 }
}

test "an amendment names each kind of its own neighbors once" {
  plot = Plot(0, 0)
  examples = [
    beside(plot, :pond),
    beside(plot, :lane),
    beside(plot, :pond),
    beside(plot, :cottage),
    beside(Plot(1, 0), :field),
  ]
  expect amendment(Amendment { plot, tile: :well, replaced: :orchard, generation: 1 }, examples)
    == "No, dear. A well here, not an orchard. It can go beside cottages, lanes and ponds."
}

test "Grandmother can write any amendment" (
  q: i8,
  tile: Tile,
  replaced: Tile?,
  neighbors: List<Tile>,
) {
  plot = Plot(q, 0)
  examples = neighbors.map(neighbor => beside(plot, neighbor))
  expect can_write(amendment(Amendment { plot, tile, replaced, generation: 1 }, examples))
}
