// The site from above, with north at the top.
import ../rules/block { Block }
import ../rules/compass { Point, toward }
import ../rules/site { Window }
import ../rules/sun { Ray }
import ./path { Spot }
import ./tags { Room, Tag }

pub const width = 340.0
pub const height = 240.0

// Which part of the ground is shown. `scale` is in units of the picture for each meter.
pub data Frame { middle: Point, scale: F64 }

// Fits the neighbors in, with room around each window's place for its own building and its arrow.
pub fn Frame.around(blocks: [Block], windows: [Window]) -> Frame {
  corners = blocks.flat_map(block => block.corners())
  room = max(corners.map(corner => corner.length()).max() else 0.0, 60.0) * 0.3
  margin = Point { east: room, north: room }
  points = corners + windows.flat_map(it => [it.place() + margin, it.place() - margin].list())
  (easts, norths) = (points.map(it => it.east).sorted(), points.map(it => it.north).sorted())
  low = Point { east: easts[0], north: norths[0] }
  high = Point { east: easts[points.size - 1], north: norths[points.size - 1] }
  scale = min((width - 50.0) / (high.east - low.east), (height - 50.0) / (high.north - low.north))
  Frame { middle: (low + high) / 2.0, scale: min(scale, 2.0) }
}

pub fn Frame.spot(self, point: Point) -> Spot {
  offset = (point - @middle) * @scale
  Spot { x: width / 2.0 + offset.east, y: height / 2.0 - offset.north }
}

pub fn Frame.point(self, spot: Spot) -> Point {
  @middle + Point { east: spot.x - width / 2.0, north: height / 2.0 - spot.y } / @scale
}

pub fn Frame.outline(self, corners: [Point]) -> Text { path.polygon(corners.map(it => @spot(it))) }

// This leaves out the notes along the top and the scale along the bottom.
pub const tag_room = Room {
  left: 9.0,
  top: 36.0,
  right: width - 9.0,
  bottom: height - 34.0,
  size: 18.0,
}

// A tag on the middle of each neighbor, and clear of the arrows' `knobs`.
pub fn Frame.tags(self, blocks: [Block], knobs: [Spot]) -> List<Tag> {
  wanted = List.filled_by(blocks.size, index => {
    middle = @spot(blocks[index].center)
    Tag { index, anchor: middle, spot: middle }
  })

  tags.spread(wanted, tag_room, taken: knobs)
}

pub const arrow_length = 36.0

const knob_room = Room {
  left: 12.0,
  top: 12.0,
  right: width - 12.0,
  bottom: height - 12.0,
  size: 22.0,
}

// The knob of each window's arrow, whose tip is the anchor. An arrow grows until it's clear of the
// earlier knobs, and if the picture ends first, its knob goes to one side.
pub fn Frame.knobs(self, windows: [Window]) -> List<Tag> {
  var wanted = List<Tag>()
  for index, window in windows {
    tips = List.filled_by(12, i => {
      @spot(window.place() + toward(F64(window.facing)) * ((arrow_length + 8.0 * F64(i)) / @scale))
    })

    earlier = wanted.map(it => it.spot)
    tip = tips.first_where(it => knob_room.has(it) and knob_room.is_free(it, earlier)) else tips[0]
    wanted.push(Tag { index, anchor: tip, spot: tip })
  }

  tags.spread(wanted, knob_room)
}

// A round number of meters that makes a scale bar of a handy length.
pub fn Frame.bar_meters(self) -> F64 {
  [10.0, 20.0, 50.0, 100.0, 200.0, 500.0].first_where(meters => meters * @scale >= 35.0) else 1000.0
}

// A block's shadow at the window's height, so that it covers the window just when it hides the sun.
// It's in pieces, one swept out by each wall that faces away from the sun.
pub fn shadow(block: Block, ray: Ray, elevation: F64) -> List<List<Point>> {
  rise = block.building.height - elevation
  if not ray.is_daylight() or rise <= 0.0 { return [] }

  sweep = ray.level * -min(rise / ray.up, 20_000.0)
  corners = block.corners()
  List
    .filled_by(4, i => (corners[i], corners[(i + 1) % 4]))
    .filter(((a, b)) => (b - a).turned_right().along(sweep) < 0.0)
    .map(((a, b)) => [a, b, b + sweep, a + sweep].list())
}
