// Hamlets that the player can start from.
import ./land { plots_within }
import ./tile { Tile }
import ./town { Town }

pub table Sketch | label: Str    | plan: Str {
  mill_pond      | "Mill pond"   | mill_pond_plan
  high_street    | "High street" | high_street_plan
  cider_farm     | "Cider farm"  | cider_farm_plan
  bare_ground    | "Bare ground" | ""
}

// A new town starts with Grandmother's own cottage, and the player carries on from there.
pub const doorstep_plan = """
     . . . .
    . . . . .
   . p g c . .
  . . g c l l .
   . . l l f .
    . . . . .
     . . . .
  """

const mill_pond_plan = """
     p m f f
    p p m f f
   p p g l l l
  p p g c l c c
   g g c l w l
    c l l c l
     l c g c
  """

const high_street_plan = """
     o g g o
    g g t g g
   t t t w t t
  l l l l l l l
   t t l c c c
    t l c f f
     l c f f
  """

const cider_farm_plan = """
     o o o o
    o o c o p
   l l l c o p
  f f f l c o p
   f m f l c o
    f f f l c
     f m f l
  """

// A plan has a letter for each plot of the hamlet, a row at a time.
pub fn hamlet_from(plan: Str) -> Town {
  claim result.is_founding()

  var town = Town()
  plots = plots_within(land.district_radius)
  for at, letter in plan.words().list() {
    town.lay_out(plots[at], tile_for(letter)) catch _ { panic("the plan leaves the hamlet") }
  }

  town
}

table tile_for(letter: Str) -> Tile? {
  "c"  => :cottage
  "t"  => :townhouse
  "l"  => :lane
  "g"  => :garden
  "o"  => :orchard
  "f"  => :field
  "p"  => :pond
  "w"  => :well
  "m"  => :windmill
  else => none
}
