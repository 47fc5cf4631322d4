// Decides, for any minute, whether the sun reaches the window, and if not, what's in the way.
import ./block { Block }
import ./calendar { Day, Minute }
import ./compass { Point, toward }
import ./site { Balcony, Floor, FloorHeight, Site, Window, most_floors, window_height }
import ./sun { Latitude, Ray }

// A building is known by its position in the site's list.
pub type Obstacle = wall | balcony | building(Int)
pub type Light = night | sunny | blocked(Obstacle)

// A site as one window sees it, with its geometry worked out. `outward` points straight out of the
// window.
pub data Outlook {
  latitude: Latitude,
  outward: Point,
  floors: Floor,
  floor_height: FloorHeight,
  has_top_overhang: Bool,
  balcony: Balcony,
  blocks: List<Block>,
}

pub fn Outlook.new(site: Site, window: Window) -> Outlook {
  // The other claims speak of an Outlook. These make them claims about what was entered.
  claim result.latitude == site.latitude
  claim result.floors == site.floors and result.floor_height == site.floor_height
  claim result.has_top_overhang == site.has_top_overhang and result.balcony == window.balcony
  claim identical(result.outward, toward(F64(window.facing)))

  // No neighbor is left out, changed or moved in the list.
  claim result.blocks.size == site.buildings.size
  claim every i, building in site.buildings {
    result.blocks[i].building == building
      and identical(result.blocks[i], Block(building, window.place()))
  }

  Outlook {
    latitude: site.latitude,
    outward: toward(F64(window.facing)),
    floors: site.floors,
    floor_height: site.floor_height,
    has_top_overhang: site.has_top_overhang,
    balcony: window.balcony,
    blocks: site.buildings.map(building => Block(building, window.place())),
  }
}

pub fn Outlook.has_overhang(self, floor: Floor) -> Bool { floor < @floors or @has_top_overhang }

pub fn Outlook.ray_at(self, day: Day, minute: Minute) -> Ray {
  sun.track(@latitude, day).ray(minute)
}

// If several things are in the way, the nearest is the one that's named.
pub fn Outlook.light(self, floor: Floor, ray: Ray) -> Light {
  claim (result == :night) == not (ray.up > 0.0)

  // Sun behind the window's own wall never counts, and the wall is blamed for nothing else.
  spec is_in_front = ray.level.east * @outward.east + ray.level.north * @outward.north > 0.0
  claim if result == :sunny { is_in_front }
  claim (result == :blocked(:wall)) == (ray.up > 0.0 and not is_in_front)

  // A minute is sunny just when nothing is in the way, and whatever is blamed is in the way.
  spec is_covered = @has_overhang(floor) and @is_under_balcony(ray)
  claim (result == :sunny)
    == (@faces(ray) and not is_covered and not @blocks.any(it => @hides(it, floor, ray)))
  claim if result == :blocked(:balcony) { is_covered }
  claim if result is :blocked(:building(i)) {
    0 <= i < @blocks.size and @hides(@blocks[i], floor, ray)
  }

  // The overhang is blamed before any neighbor, and a neighbor before any that the ray meets later.
  claim if ray.up > 0.0 and is_in_front and is_covered { result == :blocked(:balcony) }
  claim if result is :blocked(:building(i)) {
    every other in @blocks {
      if @hides(other, floor, ray) { not is_well_before(other, @blocks[i], ray) }
    }
  }

  if not ray.is_daylight() { return :night }
  if @is_behind_wall(ray) { return :blocked(:wall) }
  if @has_overhang(floor) and @is_under_balcony(ray) { return :blocked(:balcony) }
  nearest = @nearest_hiding(floor, ray) else return :sunny
  :blocked(:building(nearest))
}

// Whether a ray meets one block before another, by more than a thousandth of a millimeter.
spec fn is_well_before(block: Block, other: Block, ray: Ray) -> Bool {
  block.distance_along(ray) is some(near)
    and other.distance_along(ray) is some(far)
    and near < far - 0.000001
}

// The sun reaches this floor and all above it. It's none if no height would help.
pub fn Outlook.lowest_sunny_floor(self, ray: Ray) -> Int? {
  claim if result is some(lowest) { lowest >= 1 }
  claim (result is not none) == (@faces(ray) and not (@has_top_overhang and @is_under_balcony(ray)))
  claim every floor: Floor {
    (@light(floor, ray) == :sunny) == (result is some(lowest) and lowest <= floor)
  }

  claim every floor: Floor {
    (@light(floor, ray) is :blocked(:building(_)))
      == (result is some(lowest)
        and floor < lowest
        and not (@has_overhang(floor) and @is_under_balcony(ray)))
  }

  if not @faces(ray) { return none }
  var lowest = 1
  if @is_under_balcony(ray) {
    if @has_overhang(@floors) { return none }
    lowest = @floors
  }

  for block in @blocks { lowest = max(lowest, @floor_above(block, ray)) }
  lowest
}

// Whether the sun would reach the window if there were no overhang and no neighbors.
pub fn Outlook.faces(self, ray: Ray) -> Bool { ray.is_daylight() and not @is_behind_wall(ray) }

fn Outlook.is_behind_wall(self, ray: Ray) -> Bool { not (ray.level.along(@outward) > 0.0) }

// How far the overhang is above the middle of the window.
pub fn Outlook.headroom(self) -> F64 { @floor_height - window_height }

// Whether a floor's overhang is in the way, if it has one. A ray that misses this slab is moving
// away from those of the higher floors too.
pub fn Outlook.is_under_balcony(self, ray: Ray) -> Bool {
  at_ceiling = ray.level * (@headroom() / ray.up)
  at_ceiling.along(@outward) < @balcony.depth
    and at_ceiling.along(@outward.turned_right()).abs() < @balcony.width / 2.0
}

// Walls that are this close are flush, and the first in the list counts as the nearer. Otherwise
// rounding would choose between a tower and its podium afresh each minute.
pub const flush_gap = 0.000001

fn Outlook.nearest_hiding(self, floor: Floor, ray: Ray) -> Int? {
  claim (result is none) == not @blocks.any(it => @hides(it, floor, ray))
  claim if result is some(i) {
    0 <= i < @blocks.size and @hides(@blocks[i], floor, ray) and every other in @blocks {
      if @hides(other, floor, ray) { not is_well_before(other, @blocks[i], ray) }
    }
  }

  var nearest: Int? = none, to_beat = 0.0
  for i, block in @blocks {
    invariant if nearest is some(n) {
      0 <= n < i and @blocks[n].distance_along(ray) is some(it) and to_beat == it - flush_gap
    }

    invariant every other in @blocks[..i] {
      if @hides(other, floor, ray) and other.distance_along(ray) is some(it) {
        nearest is not none and it >= to_beat
      }
    }

    if not @hides(block, floor, ray) { continue }
    distance = block.distance_along(ray) else panic("a block that hides the sun is on its ray")
    if nearest is none or distance < to_beat { (nearest, to_beat) = (i, distance - flush_gap) }
  }

  nearest
}

fn Outlook.hides(self, block: Block, floor: Floor, ray: Ray) -> Bool {
  floor < @floor_above(block, ray)
}

// The lowest floor whose window is out of this block's shadow, or one more than any site can have.
fn Outlook.floor_above(self, block: Block, ray: Ray) -> Int {
  top = block.shadow_top(ray) else return 1
  1 + floors_below(top, @floor_height)
}

// How a height compares with the middle of a floor's window. Rounding may decide the last
// millimeter.
pub spec fn is_well_above(height: F64, floor: Floor, floor_height: F64) -> Bool {
  height > F64(floor - 1) * floor_height + 1.2 + 0.001
}

pub spec fn is_well_below(height: F64, floor: Floor, floor_height: F64) -> Bool {
  height < F64(floor - 1) * floor_height + 1.2 - 0.001
}

// How many floors have the middle of their window below this height.
fn floors_below(top: F64, floor_height: FloorHeight) -> Int {
  claim every floor: Floor {
    if is_well_above(top, floor, floor_height) { floor <= result }
  }

  claim every floor: Floor {
    if is_well_below(top, floor, floor_height) { floor > result }
  }

  ((top - window_height) / floor_height).ceil().to_int_clamped(0, most_floors)
}
