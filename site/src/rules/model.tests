// Compares the rules with a slow model that's worked out another way. It uses the textbook's angles
// where the rules use vectors, it meets a building one wall at a time, and it finds the sun from
// the Earth's orbit.
import random
import time
import ./apartment { Apartment }
import ./calendar { Day, days_in_year, minutes_in_day }
import ./outlook { Light, Outlook }
import ./samples { first_view, light_at, one_window }
import ./site { Balcony, Building, Floor, Site, Window }
import ./sun

fn sin(degrees: F64) -> F64 { degrees.to_radians().sin() }
fn cos(degrees: F64) -> F64 { degrees.to_radians().cos() }
fn tan(degrees: F64) -> F64 { degrees.to_radians().tan() }

// The sun's declination at noon in Greenwich, by Kepler's equation and JPL's elements for the
// Earth's orbit. It shares no formula or constant with the rules' short series.
fn orbit_declination(day: Day) -> F64 {
  epoch = time.parse("2000-01-01T12:00:00Z") else panic("that's a moment")
  new_year = time.parse("2028-01-01T12:00:00Z") else panic("that's a moment")
  centuries = (F64((new_year - epoch).ms()) / 86_400_000.0 + F64(day)) / 36_525.0
  eccentricity = 0.01671123 - 0.00004392 * centuries
  perihelion = 102.93768193 + 0.32327364 * centuries
  mean_anomaly = 100.46457166 + 35_999.37244981 * centuries - perihelion

  var anomaly = mean_anomaly
  for _ in 0..10 {
    anomaly = mean_anomaly + eccentricity.to_degrees() * sin(anomaly)
  }

  across = (1.0 - eccentricity * eccentricity).sqrt() * sin(anomaly)
  earth = perihelion + across.atan2(cos(anomaly) - eccentricity).to_degrees()

  (precession, aberration) = (1.396971 * centuries, 0.00569)
  obliquity = 23.439291 - 0.0130042 * centuries
  (sin(obliquity) * sin(earth + 180.0 + precession - aberration)).asin().to_degrees()
}

// How far apart the two declinations may be, in degrees. The sun is half a degree wide.
const leeway = 0.002

fn altitude_and_azimuth(latitude: F64, tilt: F64, minute: Int) -> (F64, F64) {
  hour = (F64(minute) + 0.5) * 0.25 - 180.0
  altitude = (sin(latitude) * sin(tilt) + cos(latitude) * cos(tilt) * cos(hour)).asin()
  from_south = sin(hour).atan2(cos(hour) * sin(latitude) - tan(tilt) * cos(latitude))
  (altitude.to_degrees(), from_south.to_degrees() + 180.0)
}

// The sun's altitude, and its angle to the right of straight ahead.
pub fn modeled_sun(site: Site, day: Day, minute: Int) -> (F64, F64) {
  (altitude, azimuth) = altitude_and_azimuth(site.latitude, sun.declination(day), minute)
  (altitude, (azimuth - F64(site.windows[0].facing) + 180.0).floor_mod(360.0) - 180.0)
}

// How far along the ground it is from a window to a building, looking toward `azimuth`. The map is
// turned so that the building is square to it.
fn distance_to(building: Building, window: Window, azimuth: F64) -> F64? {
  (half_x, half_y) = (building.width / 2.0, building.depth / 2.0)
  (bearing, look) = (F64(building.bearing - building.rotation), azimuth - F64(building.rotation))
  inside = 1.0 / max(sin(bearing).abs() / half_x, cos(bearing).abs() / half_y)
  place = F64(window.bearing - building.rotation)
  x = sin(bearing) * (building.distance + inside) - sin(place) * window.distance
  y = cos(bearing) * (building.distance + inside) - cos(place) * window.distance
  if max(x.abs() - half_x, y.abs() - half_y) <= 0.000001 { return 0.0 }

  var hits = List<F64>()
  for side in [-1.0, 1.0] {
    to_end = (x + side * half_x) / sin(look)
    if to_end > 0.0 and (to_end * cos(look) - y).abs() <= half_y { hits.push(to_end) }
    to_face = (y + side * half_y) / cos(look)
    if to_face > 0.0 and (to_face * sin(look) - x).abs() <= half_x { hits.push(to_face) }
  }

  hits.min()
}

// `tilt` is the sun's declination.
fn modeled_light(site: Site, window: Window, floor: Floor, tilt: F64, minute: Int) -> Light {
  (altitude, azimuth) = altitude_and_azimuth(site.latitude, tilt, minute)
  aside = (azimuth - F64(window.facing) + 180.0).floor_mod(360.0) - 180.0
  if altitude <= 0.0 { return :night }
  if aside.abs() >= 90.0 { return :blocked(:wall) }

  to_edge = min(window.balcony.depth / cos(aside), window.balcony.width / 2.0 / sin(aside).abs())
  has_open_sky = floor >= site.floors and not site.has_top_overhang
  if not has_open_sky and to_edge * tan(altitude) > site.floor_height - 1.2 {
    return :blocked(:balcony)
  }

  eye = site.floor_height * F64(floor - 1) + 1.2
  var hits = List<(Int, F64)>()
  for i, building in site.buildings {
    distance = distance_to(building, window, azimuth) else continue
    if distance == 0.0 and building.height - eye <= 0.000001 { continue }
    if eye + distance * tan(altitude) < building.height { hits.push((i, distance / cos(altitude))) }
  }

  // The wall that can be seen is named. Of walls that are flush, that's the first in the list.
  least = hits.map(hit => hit.1).min() else return :sunny
  seen = hits.first_where(hit => hit.1 <= least + 0.000001) else panic("the least is there")
  :blocked(:building(seen.0))
}

// The light at each minute of a day. So that figures can be compared exactly, this uses the rules'
// declination, which a test below checks against the orbit's on every day.
pub fn modeled_window(site: Site, window: Window, floor: Floor, day: Day) -> List<Light> {
  tilt = sun.declination(day)
  List.filled_by(minutes_in_day, minute => modeled_light(site, window, floor, tilt, minute))
}

// The same for the whole apartment.
pub fn modeled_day(site: Site, floor: Floor, day: Day) -> List<Light> {
  windows = site.windows.map(window => modeled_window(site, window, floor, day))
  List.filled_by(minutes_in_day, minute => {
    lights = windows.map(it => it[minute])
    if lights.has(:night) { return :night }
    if lights.has(:sunny) { return :sunny }
    if lights.first_where(it => it is :blocked(:building(_))) is some(first) { return first }
    if lights.has(:blocked(:balcony)) { :blocked(:balcony) } else { :blocked(:wall) }
  })
}

// A crowded site of believable sizes, where generated values would mostly be extremes.
pub fn crowded_site(seed: u32) -> Site {
  var rng = random.new(seed)
  (latitude, facing) = (rng.float() * 160.0 - 80.0, rng.below(360))
  Site {
    latitude,
    floors: 1 + rng.below(25),
    floor_height: 2.5 + rng.float() * 2.0,
    windows: one_window(facing, Balcony {
      depth: rng.float() * 3.0,
      width: 1.0 + rng.float() * 9.0,
    }),
    buildings: List.filled_by(rng.below(8), _ => Building {
      name: "",
      bearing: rng.below(360),
      distance: 1.0 + rng.float() * 90.0,
      width: 5.0 + rng.float() * 70.0,
      depth: 5.0 + rng.float() * 30.0,
      height: 5.0 + rng.float() * 120.0,
      rotation: rng.below(360),
    }),
  }
}

// A crowded site on which each building has a narrower and taller one, flush with its near wall.
pub fn flush_site(seed: u32) -> Site {
  site = crowded_site(seed)
  podiums =
    site.buildings[..min(site.buildings.size, 3)].map(it => Building { ..it, rotation: it.bearing })

  towers = podiums.map(it => {
    Building { ..it, width: it.width / 2.0, depth: it.depth / 3.0, height: it.height * 2.0 }
  })

  Site { ..site, buildings: if seed % 2 == 0 { podiums + towers } else { towers + podiums } }
}

// The same site with one to three more windows. On a crowded one, some are within a neighbor.
pub fn with_more_windows(site: Site, seed: u32) -> Site {
  var rng = random.new(u64(seed) + 7)
  more = List.filled_by(1 + rng.below(3), i => Window {
    name: "Window {i + 2}",
    facing: (site.windows[0].facing + 240 + rng.below(241)) % 360,
    balcony: Balcony { depth: rng.float() * 2.0, width: 1.0 + rng.float() * 9.0 },
    bearing: rng.below(360),
    distance: rng.float() * 50.0,
  })

  Site { ..site, windows: site.windows + more }
}

pub fn corner_site(seed: u32) -> Site { with_more_windows(crowded_site(seed), seed) }

pub fn with_open_top(site: Site) -> Site { Site { ..site, has_top_overhang: false } }

fn expect_agreement(site: Site, floor: Floor, day: Day) {
  for window in site.windows {
    outlook = Outlook(site, window)
    for minute, light in modeled_window(site, window, floor, day) {
      expect light_at(outlook, floor, day, minute) == light
    }
  }

  apartment = Apartment(site)
  for minute, light in modeled_day(site, floor, day) {
    expect apartment.light_at(floor, day, minute) == light
  }
}

test "every minute agrees with the model on a crowded site" (seed: u32, day: Day) {
  site = with_more_windows(each(crowded_site(seed), flush_site(seed)), seed)
  expect_agreement(site, site.floors, day)
}

test "every minute agrees with the model on an open top floor, and on the one below" (
  seed: u32,
  day: Day,
) {
  site = with_open_top(corner_site(seed))
  expect_agreement(site, each(site.floors, max(site.floors - 1, 1)), day)
}

test "every minute agrees with the model on any site" (site: Site, floor: Floor, day: Day) {
  expect_agreement(site, floor, day)
}

test "the declination agrees with the Earth's orbit on every day" {
  for day in 0..days_in_year {
    expect sun.declination(day).is_near(orbit_declination(day), leeway)
  }
}

test "every minute agrees with the model under its own sun, unless that's on an edge" (
  seed: u32,
  day: Day,
) {
  site = crowded_site(seed)
  (outlook, tilt) = (first_view(site), orbit_declination(day))
  for minute in 0..minutes_in_day {
    lights = [-leeway, 0.0, leeway].map(
      it => modeled_light(site, site.windows[0], site.floors, tilt + it, minute)
    )
    expect lights.has(light_at(outlook, site.floors, day, minute))
  }
}
