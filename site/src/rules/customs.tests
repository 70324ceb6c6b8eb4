fn seen(tile: Tile, neighbor: Tile) -> Example {
  Example { plot: Plot(0, 0), tile, neighbor_plot: Plot(1, 0), neighbor, generation: 0 }
}

const village: List<Example> = [
  seen(:cottage, :lane), seen(:lane, :cottage), seen(:cottage, :lane),
  seen(:cottage, :garden), seen(:garden, :pond), seen(:lane, :lane),
]

fn tiles_in_hat(around: [Tile]) -> List<Tile> { fill_hat(village, around).map(idea => idea.tile) }

test "a pairing counts whichever way round it was seen" {
  expect times_seen(village, Pairing(:lane, :cottage)) == 3
  expect times_seen(village, Pairing(:cottage, :lane)) == 3
  expect times_seen(village, Pairing(:lane, :lane)) == 1
  expect times_seen(village, Pairing(:cottage, :cottage)) == 0
}

test "a pairing that was seen three times is in the hat three times" {
  expect tiles_in_hat([:cottage]) == [:lane, :lane, :lane, :garden]
}

test "a tile has to suit all of its neighbors" {
  expect tiles_in_hat([:cottage, :pond]) == [:garden, :garden]
  expect tiles_in_hat([:lane, :pond]).is_empty()
}

test "with no neighbors, any tile that has been seen may be drawn" {
  hat = tiles_in_hat([])
  expect Tile.all.filter(tile => hat.has(tile)) == [:cottage, :lane, :garden, :pond]
}
