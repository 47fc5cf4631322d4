// The view from the window as a flat picture. Across it is the angle from straight ahead, and up it
// is the angle above the horizon, so upright edges stay straight and rooflines curve.
import ../rules/compass { Point, toward }
import ../rules/outlook { Outlook, flush_gap }
import ../rules/sun { Ray }
import ./path { Spot }

// The picture goes a little past the wall on each side, to show the sun going behind it.
pub const widest_angle = 104.0
const lowest_angle = -20.0
const units_per_degree = 5.0

pub const width = 2.0 * widest_angle * units_per_degree
pub const height = (90.0 - lowest_angle) * units_per_degree

pub fn x_of(aside: F64) -> F64 { (aside + widest_angle) * units_per_degree }
pub fn y_of(altitude: F64) -> F64 { (90.0 - altitude) * units_per_degree }

// How many degrees to the right of straight ahead a direction is, from -180 to 180.
pub fn aside(outlook: Outlook, direction: Point) -> F64 {
  direction.along(outlook.outward.turned_right())
    .atan2(direction.along(outlook.outward))
    .to_degrees()
}

pub fn sun_spot(outlook: Outlook, ray: Ray) -> Spot {
  Spot { x: x_of(aside(outlook, ray.level)), y: y_of(ray.altitude()) }
}

// A line through these suns. It's broken where it leaves one side of the picture for the other.
pub fn sun_line(outlook: Outlook, rays: [Ray]) -> Text {
  var text = "", piece = List<Spot>()
  for ray in rays {
    spot = sun_spot(outlook, ray)
    if piece.last() is some(last) and (spot.x - last.x).abs() > 150.0 * units_per_degree {
      text.add(path.line(piece))
      piece.clear()
    }

    piece.push(spot)
  }

  text + path.line(piece)
}

// An upright, flat surface. Its plane is `distance` away at the angle `normal`, and the part that's
// in front of the window's wall lies between the angles `left` and `right`.
pub data Face { distance: F64, normal: F64, left: F64, right: F64 }

// It's none if the face is out of sight, or if `left` and `right` are seen the other way round.
pub fn face_between(outlook: Outlook, left: Point, right: Point) -> Face? {
  along = (right - left) / (right - left).length()
  away = along.turned_right() * -1.0
  (distance, normal) = (left.along(away), aside(outlook, away))
  from = max(normal + left.along(along).atan2(distance).to_degrees(), -90.0)
  to = min(normal + right.along(along).atan2(distance).to_degrees(), 90.0)
  if distance > 0.0 and from < to { Face { distance, normal, left: from, right: to } } else { none }
}

// Where the face is drawn at this angle, and this many meters above the window.
pub fn Face.spot(self, angle: F64, rise: F64) -> Spot {
  altitude = (rise * (angle - @normal).to_radians().cos()).atan2(@distance).to_degrees()
  Spot { x: x_of(angle), y: y_of(altitude) }
}

// How far it is along the ground to the face, at this angle.
pub fn Face.distance_at(self, angle: F64) -> F64 {
  @distance / (angle - @normal).to_radians().cos()
}

// The angle at which two faces' planes meet, if that's inside both of the faces.
pub fn Face.crossing(self, other: Face) -> F64? {
  gap = toward(other.normal) * @distance - toward(@normal) * other.distance
  if gap.length() < flush_gap { return none }
  angle = (-gap.north / gap.east).atan().to_degrees()
  if max(@left, other.left) < angle < min(@right, other.right) { angle } else { none }
}

// A level line across the face, from left to right, with a point at least every degree.
pub fn Face.level_line(self, rise: F64) -> List<Spot> {
  steps = (@right - @left).ceil().to_int_clamped(1, 180)
  List.filled_by(steps + 1, i => @spot(@left + (@right - @left) * F64(i) / F64(steps), rise))
}

pub fn Face.outline(self, bottom: F64, top: F64) -> Text {
  path.polygon(@level_line(top) + @level_line(bottom).reversed())
}

// The angle of a place that's this fraction of the way along the face, by meters.
pub fn Face.angle_at(self, fraction: F64) -> F64 {
  (from, to) = ((@left - @normal).to_radians().tan(), (@right - @normal).to_radians().tan())
  @normal + (from + (to - from) * fraction).atan().to_degrees()
}

pub fn Face.length(self) -> F64 {
  @distance * ((@right - @normal).to_radians().tan() - (@left - @normal).to_radians().tan())
}

// The underside of the balcony above, which hides the sky from its edge up to the zenith.
pub fn overhang(outlook: Outlook) -> Text {
  if outlook.balcony.depth == 0.0 { return "" }
  side = outlook.outward.turned_right() * (outlook.balcony.width / 2.0)
  out = outlook.outward * outlook.balcony.depth
  corners = [side * -1.0, out - side, out + side, side]
  var spots = [Spot { x: x_of(90.0), y: 0.0 }, Spot { x: x_of(-90.0), y: 0.0 }].list()
  for i in 0..3 {
    edge = face_between(outlook, corners[i], corners[i + 1]) else continue
    spots.append(edge.level_line(outlook.headroom()))
  }

  path.polygon(spots)
}
