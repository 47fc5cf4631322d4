// The neighbors, as they look in the panorama from one height.
import ../rules/compass
import ../rules/outlook { Outlook, flush_gap }
import ./panorama { Face }
import ./path { Spot }
import ./tags { Room, Tag }

// This leaves out the wall on each side, the words along the top and the sill.
const room = Room {
  left: panorama.x_of(-85.0),
  top: 66.0,
  right: panorama.x_of(85.0),
  bottom: panorama.height - 84.0,
  size: 52.0,
}

// A tag for each neighbor that's in front of the window, above the middle of its roofline.
pub fn in_sight(outlook: Outlook, elevation: F64) -> List<Tag> {
  if enclosing(outlook, elevation) is some(index) {
    spot = Spot { x: panorama.x_of(0.0), y: panorama.y_of(-8.0) }
    return [Tag { index, anchor: spot, spot }]
  }

  wanted = List.filled_by(outlook.blocks.size, i => tag(outlook, i, elevation))
  tags.spread(wanted.filter_map(it => it), room)
}

// The neighbor that the window is inside, which is then all that it sees.
fn enclosing(outlook: Outlook, elevation: F64) -> Int? {
  outlook.blocks.find_where(block => block.encloses(elevation))
}

fn tag(outlook: Outlook, index: Int, elevation: F64) -> Tag? {
  block = outlook.blocks[index]

  // From over a roof, there are only its far edges to point to.
  near = faces(
    outlook,
    if block.is_around_window { block.corners() } else { block.corners().reversed() },
  )
  left = try near.map(face => face.left).min()
  right = try near.map(face => face.right).max()
  middle = (left + right) / 2.0
  labeled = try near.min_by(face => max(face.left - middle, middle - face.right))
  anchor = labeled.spot(middle, block.building.height - elevation)
  Tag { index, anchor, spot: Spot { ..anchor, y: anchor.y - 34.0 } }
}

// From above, a roof is whatever shows of the far walls over the near ones. `shade` is from 0 to 1,
// and sets apart two walls that meet at a corner.
pub data Wall { index: Int, is_roof: Bool, outline: Text, windows: Text, shade: F64 }

// The part of a neighbor's face `whole` that's painted at one go.
data Piece { index: Int, is_roof: Bool, whole: Face, face: Face }

// The neighbors' walls, in the order to paint them in. Whole buildings have no such order, since
// two that overlap can each be in front of the other somewhere.
pub fn walls(outlook: Outlook, elevation: F64) -> List<Wall> {
  if enclosing(outlook, elevation) is some(index) {
    outline = "M0,0 {panorama.width},0 {panorama.width},{panorama.height} 0,{panorama.height}Z"
    return [Wall { index, is_roof: false, outline, windows: "", shade: 0.5 }]
  }

  var pieces = List<Piece>()
  for index, block in outlook.blocks {
    for face in faces(outlook, block.corners().reversed()) {
      if block.is_around_window { break }
      pieces.push(Piece { index, is_roof: false, whole: face, face })
    }

    if block.building.height >= elevation and not block.is_around_window { continue }
    for face in faces(outlook, block.corners()) {
      pieces.push(Piece { index, is_roof: true, whole: face, face })
    }
  }

  back_to_front(pieces.flat_map(piece => cut_at_crossings(piece, pieces))).map(piece => {
    // A roof that's underfoot reaches down out of the picture.
    block = outlook.blocks[piece.index]
    bottom = if block.is_around_window { -1e9 } else { -elevation }
    wall(piece, bottom, block.building.height - elevation)
  })
}

fn cut_at_crossings(piece: Piece, all: [Piece]) -> List<Piece> {
  others = all.filter(other => other.index != piece.index)
  cuts = others.filter_map(other => piece.face.crossing(other.face)).sorted()
  edges = [piece.face.left] + cuts + [piece.face.right]
  List.filled_by(cuts.size + 1, i => {
    Piece { ..piece, face: Face { ..piece.face, left: edges[i], right: edges[i + 1] } }
  })
}

// No two of the pieces cross, so the next is one that covers none of those that are left. Three
// that are all but flush can cover each other in a ring, and then any of them will do.
fn back_to_front(pieces: [Piece]) -> List<Piece> {
  var left = pieces.map(piece => (piece, pieces.count(other => covers(piece, other))))
  var painted = List<Piece>()
  while List.filled_by(left.size, i => i).min_by(i => left[i].1) is some(at) {
    (next, _) = left.remove(at)
    for edit it in left {
      if covers(it.0, next) { it.1 -= 1 }
    }

    painted.push(next)
  }

  painted
}

// Whether one piece is in front of another, where they're in the same direction.
fn covers(piece: Piece, other: Piece) -> Bool {
  (left, right) = (max(piece.face.left, other.face.left), min(piece.face.right, other.face.right))
  if right - left < 0.000001 { return false }
  middle = (left + right) / 2.0
  gap = other.face.distance_at(middle) - piece.face.distance_at(middle)
  if gap.abs() <= flush_gap { piece.index < other.index } else { gap > 0.0 }
}

fn faces(outlook: Outlook, corners: [compass.Point]) -> List<Face> {
  List
    .filled_by(4, i => panorama.face_between(outlook, corners[i], corners[(i + 1) % 4]))
    .filter_map(face => face)
}

fn wall(piece: Piece, bottom: F64, top: F64) -> Wall {
  Wall {
    index: piece.index,
    is_roof: piece.is_roof,
    outline: piece.face.outline(bottom, top),
    windows: if piece.is_roof { "" } else { windows(piece, bottom, top) },
    shade: (((piece.whole.left + piece.whole.right) / 2.0 - piece.whole.normal) / 90.0).abs(),
  }
}

// The windows are only there to give a sense of scale, so a huge wall gets fewer than it would
// have.
fn windows(piece: Piece, bottom: F64, top: F64) -> Text {
  face = piece.whole
  columns = (face.length() / 3.5).to_int_clamped(1, 16)
  rows = ((top - bottom) / 3.2).to_int_clamped(1, 36)
  storey = (top - bottom) / F64(rows)

  var text = ""
  for column in 0..columns {
    left = max(face.angle_at((F64(column) + 0.2) / F64(columns)), piece.face.left)
    right = min(face.angle_at((F64(column) + 0.8) / F64(columns)), piece.face.right)
    if right <= left { continue }
    if right - left > 8.0 { continue }  // So close up, its straight edges would look wrong.
    for row in 0..rows {
      (sill, head) = (bottom + (F64(row) + 0.2) * storey, bottom + (F64(row) + 0.7) * storey)
      text.add(path.polygon([
        face.spot(left, sill),
        face.spot(left, head),
        face.spot(right, head),
        face.spot(right, sill),
      ]))
    }
  }

  text
}
