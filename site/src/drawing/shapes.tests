// Reads back the paths that path.stet writes.
import ./path { Spot }

pub fn number(text: Str?) -> F64 { (text else "").to_float() else panic("that isn't a number") }

pub fn spots_of(d: Str) -> List<Spot> {
  d.replace("M", " ").replace("Z", " ").words().list().map(pair => {
    (x, y) = pair.cut(',')
    Spot { x: number(x), y: number(y) }
  })
}

// A spot is inside a polygon if a line from it to the right crosses an odd number of edges.
pub fn encloses(polygon: [Spot], spot: Spot) -> Bool {
  var is_inside = false
  for i, a in polygon {
    b = polygon[(i + 1) % polygon.size]
    if (a.y > spot.y) != (b.y > spot.y)
        and spot.x < a.x + (spot.y - a.y) / (b.y - a.y) * (b.x - a.x) {
      is_inside = not is_inside
    }
  }

  is_inside
}
