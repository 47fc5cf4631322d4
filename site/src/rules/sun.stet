// Where the sun is. Times are solar, so the sun is highest at 12:00 wherever you are.
import ./calendar { Day, Minute, minutes_in_day, noon }
import ./compass { Point }
import ./limits { Limits }

pub const latitudes = Limits { low: -90.0, high: 90.0 }

// Degrees north of the equator.
pub type Latitude = F64 where latitudes.low <= it <= latitudes.high

// The direction from the window to the middle of the sun. Its length is 1.
pub data Ray { level: Point, up: F64 }

pub fn Ray.is_daylight(self) -> Bool { @up > 0.0 }
pub fn Ray.altitude(self) -> F64 { @up.atan2(@level.length()).to_degrees() }
pub fn Ray.azimuth(self) -> F64 { @level.degrees() }

// The calendar's dates are those of 2028. This is its first noon, in days since that of 2000.
const first_noon = 10_227

// How many degrees north of the equator the sun is, by the Astronomical Almanac's short formula.
pub fn declination(day: Day) -> F64 {
  days = F64(first_noon + day)
  anomaly = (357.528 + 0.9856003 * days).to_radians()
  longitude = 280.46 + 0.9856474 * days + 1.915 * anomaly.sin() + 0.02 * (2.0 * anomaly).sin()
  tilt = 23.435.to_radians()
  (tilt.sin() * longitude.to_radians().sin()).asin().to_degrees()
}

// The circle that the sun follows on one day. With that worked out, a minute takes no trigonometry,
// and a whole year is quick enough to redo while a building is being dragged.
pub type Track { radius: F64, center: Ray, pole: Ray }

pub fn track(latitude: Latitude, day: Day) -> Track {
  (north, up) = (latitude.to_radians().cos(), latitude.to_radians().sin())
  angle = declination(day).to_radians()
  Track {
    radius: angle.cos(),
    center: Ray { level: Point { east: 0.0, north: north * angle.sin() }, up: up * angle.sin() },
    pole: Ray { level: Point { east: 0.0, north }, up },
  }
}

// The Earth turns a degree in four minutes. Each minute is judged at its middle.
fn hour_angle(minute: Int) -> F64 { ((F64(minute - noon) + 0.5) / 4.0).to_radians() }

const sines = List.filled_by(minutes_in_day, minute => hour_angle(minute).sin())
const cosines = List.filled_by(minutes_in_day, minute => hour_angle(minute).cos())

pub fn Track.ray(self, minute: Minute) -> Ray {
  lift = @radius * cosines[minute]
  Ray {
    level: Point { east: -@radius * sines[minute], north: @center.level.north - lift * @pole.up },
    up: @center.up + lift * @pole.level.north,
  }
}
