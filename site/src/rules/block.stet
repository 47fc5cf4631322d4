// A neighbor, laid out on the ground so that rays can be aimed at it.
import ./compass { Point, nearest_bearing, origin, toward }
import ./site { Building, lengths }
import ./sun { Ray }

// `across` is the direction of the block's width, and `back` is that of its depth.
pub data Block {
  building: Building,
  center: Point,
  across: Point,
  back: Point,
  is_around_window: Bool = false,
}

// A window that's this close to an outline is within it, and one this close to a roof is above it.
// Otherwise rounding would decide a whole day's sun.
const hair = 0.000001

// It's laid out from the window that's at `place`.
pub fn Block.new(building: Building, place: Point) -> Block {
  direction = toward(F64(building.bearing))
  back = toward(F64(building.rotation))
  center = direction * (building.distance + reach(building, direction)) - place
  block = Block { building, center, across: back.turned_right(), back }
  Block { ..block, is_around_window: block.is_within(hair, origin) }
}

// The same building with its middle at this point, to the nearest degree and meter.
pub fn moved_to(building: Building, center: Point) -> Building {
  claim result == Building { ..building, bearing: result.bearing, distance: result.distance }

  bearing = nearest_bearing(center.degrees())
  distance = center.length() - reach(building, toward(F64(bearing)))
  Building { ..building, bearing, distance: distance.round().clamp(lengths.low, lengths.high) }
}

// How far it is from the middle of a building to its wall, in this direction.
fn reach(building: Building, direction: Point) -> F64 {
  back = toward(F64(building.rotation))
  to_side = building.width / 2.0 / direction.along(back.turned_right()).abs()
  to_back = building.depth / 2.0 / direction.along(back).abs()
  min(to_side, to_back)
}

// The corners of the footprint, clockwise on a map.
pub fn Block.corners(self) -> List<Point> {
  (right, back) = (@across * (@building.width / 2.0), @back * (@building.depth / 2.0))
  [@center + back - right, @center + back + right, @center - back + right, @center - back - right]
}

// Whether a point is on the footprint, or no more than `margin` meters outside it.
pub fn Block.is_within(self, margin: F64, point: Point) -> Bool {
  offset = point - @center
  offset.along(@across).abs() <= @building.width / 2.0 + margin
    and offset.along(@back).abs() <= @building.depth / 2.0 + margin
}

// Whether the window is inside this block, when it's this far above the street.
pub fn Block.encloses(self, elevation: F64) -> Bool {
  @is_around_window and elevation < @building.height - hair
}

// How far up the window's wall this block's shadow reaches, if the sun is in its direction at all.
// A ray only rises, so it's lowest where it first passes over the footprint.
pub fn Block.shadow_top(self, ray: Ray) -> F64? {
  claim if ray.is_daylight() and result is some(top) { top <= @building.height }

  if @is_around_window { return @building.height - hair }
  @building.height - (try @distance_along(ray)) * ray.up
}

// How far a ray has gone when it first passes over the footprint, if it ever does.
pub fn Block.distance_along(self, ray: Ray) -> F64? {
  if @is_around_window { return 0.0 }
  (enters_width, leaves_width) = @crossing(ray, @across, @building.width)
  (enters_depth, leaves_depth) = @crossing(ray, @back, @building.depth)
  (enters, leaves) = (max(enters_width, enters_depth), min(leaves_width, leaves_depth))
  if 0.0 < enters <= leaves { enters } else { none }
}

// How far a ray has gone when it passes each of two opposite walls. If it's parallel to them, these
// are infinite, and their signs still say whether it runs between them.
fn Block.crossing(self, ray: Ray, axis: Point, thickness: F64) -> (F64, F64) {
  (middle, speed) = (@center.along(axis), ray.level.along(axis))
  (one, other) = ((middle - thickness / 2.0) / speed, (middle + thickness / 2.0) / speed)
  (min(one, other), max(one, other))
}
