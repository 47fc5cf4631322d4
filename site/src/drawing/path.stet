// Writes the `d` of an SVG path.

// A place in a picture, with y pointing down.
pub data Spot { x: F64, y: F64 }

pub fn Spot.distance_to(self, other: Spot) -> F64 { (@x - other.x).hypot(@y - other.y) }

pub fn line(spots: [Spot]) -> Text {
  if spots.is_empty() { return "" }
  "M" + spots.map(spot => "{spot.x.round_to(1)},{spot.y.round_to(1)}").join(" ")
}

pub fn polygon(spots: [Spot]) -> Text {
  if spots.is_empty() { "" } else { line(spots) + "Z" }
}

expect polygon([Spot { x: 1.25, y: 2.5 }, Spot { x: 3.5, y: 4.5 }]) == "M1.3,2.5 3.5,4.5Z"
expect polygon([]) == ""
