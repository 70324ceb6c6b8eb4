import json { Json }

// The things that can be built. A green isn't one of them, since it's what is left when none fits.
pub table Tile | label: Str  | one: Str      | plural: Str {
  cottage      | "Cottage"   | "a cottage"   | "cottages"
  townhouse    | "Townhouse" | "a townhouse" | "townhouses"
  lane         | "Lane"      | "a lane"      | "lanes"
  garden       | "Garden"    | "a garden"    | "gardens"
  orchard      | "Orchard"   | "an orchard"  | "orchards"
  field        | "Field"     | "a field"     | "fields"
  pond         | "Pond"      | "a pond"      | "ponds"
  well         | "Well"      | "a well"      | "wells"
  windmill     | "Windmill"  | "a windmill"  | "windmills"
}

pub Tile is Json
