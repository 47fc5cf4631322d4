// Where the neighbors' numbers and the windows' letters go in a picture, so that each can be read.
import ./path { Spot }

// A neighbor's number or a window's letter is at `spot`, with a line to what it stands for at
// `anchor`. `index` is its position in the site's list.
pub data Tag { key index: Int, anchor: Spot, spot: Spot }

// Where the middle of a tag may be. A tag fits in a square that's `size` across.
pub data Room { left: F64, top: F64, right: F64, bottom: F64, size: F64 }

// Brings each tag into the room. One that would cover an earlier tag, or something that's at one of
// the `taken` spots, goes to the nearest place that no other tag wants.
pub fn spread(wanted: [Tag], room: Room, taken: [Spot] = []) -> List<Tag> {
  var tags = wanted.map(tag => Tag { ..tag, spot: room.nearest(tag.spot) })
  for i in 0..tags.size {
    (spot, spots) = (tags[i].spot, tags.map(tag => tag.spot))
    if room.is_free(spot, spots[..i]) and room.is_free(spot, taken) { continue }
    tags[i].spot = room.grid()
        .filter(it => room.is_free(it, spots) and room.is_free(it, taken))
        .min_by(it => (it.x - spot.x).hypot(it.y - spot.y))
      else panic("a picture has room for every neighbor's tag")
  }

  tags
}

pub fn Room.covers(self, tag: Tag, spot: Spot) -> Bool {
  max((tag.spot.x - spot.x).abs(), (tag.spot.y - spot.y).abs()) < @size / 2.0
}

fn Room.nearest(self, spot: Spot) -> Spot {
  Spot { x: spot.x.clamp(@left, @right), y: spot.y.clamp(@top, @bottom) }
}

pub fn Room.has(self, spot: Spot) -> Bool { @nearest(spot) == spot }

pub fn Room.is_free(self, spot: Spot, others: [Spot]) -> Bool {
  others.all(it => (it.x - spot.x).abs() >= @size or (it.y - spot.y).abs() >= @size)
}

fn Room.grid(self) -> List<Spot> {
  step = @size / 2.0
  columns = ((@right - @left) / step).to_int_clamped() + 1
  rows = ((@bottom - @top) / step).to_int_clamped() + 1
  List.filled_by(columns * rows, i => {
    Spot { x: @left + F64(i % columns) * step, y: @top + F64(i / columns) * step }
  })
}
