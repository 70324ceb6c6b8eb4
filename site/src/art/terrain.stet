// The flat parts of the town: turf, fields, water and lanes. Water and lanes join their neighbors.
import browser
import ../rules/ground { Ground, tile_at }
import ../rules/land { Plot }
import ../rules/tile { Tile }
import ./brush { Pen, dashes, hexagon, line, oval, segment, stamp, wash }
import ./geometry { Point, center_of, pick, quirk, slant, unslanted }

const gravel = "#f0deb4"
const verge = "#c2a878"

pub fn draw_terrain(pen: Pen, ground: Ground, plots: [Plot]) {
  for plot in plots {
    stamp(pen, center_of(plot), () => draw_turf(pen, ground, plot))
  }

  draw_ponds(pen, ground, plots.filter(plot => tile_at(ground, plot) == :pond))
  draw_lanes(pen, ground, plots.filter(plot => tile_at(ground, plot) == :lane))
}

fn draw_turf(pen: Pen, ground: Ground, plot: Plot) {
  tile = tile_at(ground, plot)
  grass = if tile is none { "#86bf68" } else { pick(["#b4cb7c", "#afc878", "#b9ce82"], plot, 9) }

  // The earth below shows only at the edge of the town, since the next row covers it.
  wash(pen, "M-50 21 v11 L0 54 V42 Z", "#b08d5f")
  wash(pen, "M50 21 v11 L0 54 V42 Z", "#93724c")
  wash(pen, hexagon, grass)
  line(pen, hexagon, "#a5bf70", 1.2)
  if tile == :field { draw_field(pen, plot) }
  if tile == :well { oval(pen, 0.0, 6.0, 30.0, 19.0, gravel) }
}

fn draw_field(pen: Pen, plot: Plot) {
  furrows = "M-42 -11 L9 -33 M-42 3 L25 -26 M-41 17 L41 -18 M-25 25 L42 -4 M-9 32 L42 10"
  stamp(
    pen,
    Point(0.0, 0.0),
    () => {
      wash(pen, hexagon, pick(["#ecc65e", "#e6bb52", "#f0d070"], plot, 1))
      line(pen, furrows, "#cf9f3c", 4.0)
      pen.translate(0, -3)
      dashes(pen, furrows, "#fbe9a4", 2.6, 3.5)
    },
    size: 0.95,
    is_mirrored: quirk(plot, 2) < 0.5,
  )
}

fn draw_ponds(pen: Pen, ground: Ground, ponds: [Plot]) {
  pools = ponds.map(pond => links(pond, [])).join(" ")
  channels = ponds.map(pond => links(pond, neighbors_of_kind(ground, pond, :pond))).join(" ")

  // The channels are narrower than the pools, which gives a lake a winding shore.
  for (color, width) in [("#dfd9a6", 92.0), ("#5f9db0", 84.0), ("#7cbbcd", 79.0)] {
    draw_bands(pen, pools, [(color, width)])
    draw_bands(pen, channels, [(color, width - 18.0)])
  }

  for pond in ponds {
    stamp(pen, center_of(pond), () => {
      line(pen, "M-20 -8 q4 3 8 0 q4 3 8 0 M4 12 q4 3 8 0", "#e4f5f5", 1.4)
      wash(pen, "M16 -8 l7 -2 a8 4.5 0 1 0 0 4 Z", "#5c9a58")
      if quirk(pond, 2) < 0.5 { oval(pen, 14.0, -10.0, 3.0, 2.4, "#fbd3de") }
    }, is_mirrored: quirk(pond, 1) < 0.5)
  }
}

fn draw_lanes(pen: Pen, ground: Ground, lanes: [Plot]) {
  roads = lanes.map(lane => road(ground, lane)).join(" ")
  footpaths = lanes.map(lane => links(lane, doors_served(ground, lane))).join(" ")
  draw_bands(pen, roads, [(verge, 42.0)])
  draw_bands(pen, footpaths, [(verge, 17.0), (gravel, 13.0)])
  draw_bands(pen, roads, [(gravel, 37.0)])
  for lane in lanes {
    cobbles = "M-10 -5 h4 M4 -8 h3 M7 4 h4 M-6 7 h3"
    stamp(
      pen,
      center_of(lane),
      () => line(pen, cobbles, "#d8c193", 3.2),
      is_mirrored: quirk(lane, 1) < 0.5,
    )
  }
}

fn road(ground: Ground, lane: Plot) -> Text {
  center = unslanted(center_of(lane))
  is_alone =
    neighbors_of_kind(ground, lane, :lane).is_empty() and doors_served(ground, lane).is_empty()
  if is_alone {
    return segment(center - Point(28.0, 0.0), center + Point(28.0, 0.0))
  }

  links(lane, onward_lanes(ground, lane))
}

// Lists the lanes to the east and south that a road runs to. Where three lanes touch, the road to
// the southwest is left out, so that they make a corner and not a blot.
fn onward_lanes(ground: Ground, lane: Plot) -> List<Plot> {
  [east, southeast, southwest, west, ..] = lane.neighbors() else panic("a plot has six sides")
  lanes = neighbors_of_kind(ground, lane, :lane)
  has_way_round = lanes.has(southeast) or lanes.has(west)
  lanes.filter(
    other => other == east or other == southeast or (other == southwest and not has_way_round)
  )
}

// A building has a footpath to one of its lanes, and to any that would otherwise lead nowhere.
fn doors_served(ground: Ground, lane: Plot) -> List<Plot> {
  is_dead_end = neighbors_of_kind(ground, lane, :lane).size < 2
  lane.neighbors().filter(plot => {
    tile_at(ground, plot) is some(:cottage | :townhouse | :well | :windmill)
      and (is_dead_end or neighbors_of_kind(ground, plot, :lane).first() == lane)
  })
}

fn neighbors_of_kind(ground: Ground, plot: Plot, kind: Tile) -> List<Plot> {
  plot.neighbors().filter(other => tile_at(ground, other) == kind)
}

// Makes a path for `draw_bands`, with a spot on the plot and a line to each of the others.
fn links(plot: Plot, others: [Plot]) -> Text {
  start = unslanted(center_of(plot))
  ends = others.map(other => unslanted(center_of(other))) + [start + Point(0.1, 0.0)]
  ends.map(end => segment(start, end)).join(" ")
}

// Strokes a path in each color and width, lying flat on the ground.
fn draw_bands(pen: Pen, path: Str, bands: [(Str, F64)]) {
  pen.save()
  pen.scale(1, slant)
  for (color, width) in bands { line(pen, path, color, width) }
  pen.restore()
}
