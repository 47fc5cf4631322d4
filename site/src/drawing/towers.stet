// The neighbors, as they look in the panorama from one height.
import ../rules/compass
import ../rules/outlook { Outlook }
import ./panorama { Face }
import ./path { Spot }

// `shade` is from 0 to 1, and sets apart two walls that meet at a corner.
pub data Wall { outline: Text, windows: Text, shade: F64 }

// `index` is the building's position in the site's list.
pub data Tower { key index: Int, walls: List<Wall>, roof: Text, label: Spot }

// Those that are in sight, farthest first, which is the order to paint them in.
pub fn in_sight(outlook: Outlook, elevation: F64) -> List<Tower> {
  indexes = List.filled_by(outlook.blocks.size, i => i)
  nearest_first = indexes.sorted_by(i => outlook.blocks[i].building.distance)
  nearest_first.reversed().filter_map(i => tower(outlook, i, elevation))
}

fn tower(outlook: Outlook, index: Int, elevation: F64) -> Tower? {
  block = outlook.blocks[index]
  (bottom, top) = (-elevation, block.building.height - elevation)
  near = faces(outlook, block.corners().reversed())
  left = try near.map(face => face.left).min()
  right = try near.map(face => face.right).max()
  middle = (left + right) / 2.0
  labeled = try near.min_by(face => max(face.left - middle, middle - face.right))

  // From above, the roof is whatever shows of the far walls over the near ones.
  far = if top < 0.0 { faces(outlook, block.corners()) } else { [] }
  Tower {
    index,
    walls: near.map(face => wall(face, bottom, top)),
    roof: far.map(face => face.outline(bottom, top)).join(""),
    label: labeled.spot(middle, top),
  }
}

fn faces(outlook: Outlook, corners: [compass.Point]) -> List<Face> {
  List
    .filled_by(4, i => panorama.face_between(outlook, corners[i], corners[(i + 1) % 4]))
    .filter_map(face => face)
}

fn wall(face: Face, bottom: F64, top: F64) -> Wall {
  shade = (((face.left + face.right) / 2.0 - face.normal) / 90.0).abs()
  Wall { outline: face.outline(bottom, top), windows: windows(face, bottom, top), shade }
}

// The windows are only there to give a sense of scale, so a huge wall gets fewer than it would
// have.
fn windows(face: Face, bottom: F64, top: F64) -> Text {
  columns = (face.length() / 3.5).to_int_clamped(1, 16)
  rows = ((top - bottom) / 3.2).to_int_clamped(1, 36)
  storey = (top - bottom) / F64(rows)

  var text = ""
  for column in 0..columns {
    left = face.angle_at((F64(column) + 0.2) / F64(columns))
    right = face.angle_at((F64(column) + 0.8) / F64(columns))
    if right - left > 8.0 { continue }  // So close up, its straight edges would look wrong.
    for row in 0..rows {
      (sill, head) = (bottom + (F64(row) + 0.2) * storey, bottom + (F64(row) + 0.7) * storey)
      text.add(path.polygon([
        face.spot(left, sill),
        face.spot(left, head),
        face.spot(right, head),
        face.spot(right, sill),
      ]))
    }
  }

  text
}
