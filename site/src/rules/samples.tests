// Sites for the tests of the rules.
import ./calendar { Day, Minute, Month }
import ./compass { Bearing }
import ./outlook { Light, Outlook }
import ./site { Balcony, Building, Floor, Site, Window }

pub const midsummer = Month.june.day(20)
pub const midwinter = Month.december.day(21)

pub fn one_window(bearing: Bearing, balcony: Balcony) -> List<Window> {
  [Window { name: "Window 1", facing: bearing, balcony }]
}

// The same site, with just its first window, turned this way.
pub fn facing(site: Site, bearing: Bearing) -> Site {
  Site { ..site, windows: one_window(bearing, site.windows[0].balcony) }
}

pub fn first_view(site: Site) -> Outlook { Outlook(site, site.windows[0]) }

pub fn light_at(outlook: Outlook, floor: Floor, day: Day, minute: Minute) -> Light {
  outlook.light(floor, outlook.ray_at(day, minute))
}

// The owner's second windows for the example.
pub const kitchen = Window {
  name: "Kitchen",
  facing: 105,
  balcony: Balcony { depth: 0.0, width: 4.0 },
  bearing: 60,
  distance: 6.0,
}

pub const study_window = Window {
  name: "Study",
  facing: 195,
  balcony: Balcony { depth: 1.2, width: 4.0 },
  bearing: 285,
  distance: 20.0,
}

pub fn with_window(site: Site, window: Window) -> Site {
  Site { ..site, windows: site.windows + [window] }
}

// A window that faces south in London, with nothing in front of it.
pub const open_site = Site {
  latitude: 51.5,
  floors: 30,
  floor_height: 3.0,
  windows: one_window(180, Balcony { depth: 0.0, width: 4.0 }),
  buildings: [],
}

// From that window, this spans 11.3° on each side of south.
pub const tower = Building {
  name: "Tower",
  bearing: 180,
  distance: 50.0,
  width: 20.0,
  depth: 20.0,
  height: 60.0,
}

// In summer, a deep overhang hides this from every floor that has one.
pub const spire = Building {
  name: "Spire",
  bearing: 180,
  distance: 20.0,
  width: 10.0,
  depth: 10.0,
  height: 100.0,
}

pub const spire_site = Site {
  latitude: 43.7,
  floors: 10,
  floor_height: 3.0,
  windows: one_window(180, Balcony { depth: 3.0, width: 100.0 }),
  buildings: [spire],
}

pub const shaded_site = Site { ..open_site, buildings: [tower] }

// This runs right across the view, 45 m away, and hides all of the tower. Its middle is off to the
// left, so its entered distance is the greater.
pub const slab = Building {
  name: "Slab",
  bearing: 130,
  distance: 70.0,
  width: 200.0,
  depth: 4.0,
  height: 70.0,
}
