// Each number that has a field: what it's called, what it may be, and where it is in a study.
import ./compass { nearest_bearing }
import ./limits { Limits }
import ./parts { Kind }
import ./site {
  Site, balcony_depths, balcony_widths, floor_heights, lengths, most_floors, window_distances,
}
import ./study { Study }
import ./sun { latitudes }

// A direction is in degrees, with its point of the compass.
pub type Unit = plain | degrees | direction | meters | hours

const floors = Limits { low: 1.0, high: F64(most_floors), is_whole: true }

// These aren't the limits of what's kept, since 360° is kept as 0°, and hours as whole minutes.
const bearings = Limits { low: 0.0, high: 360.0, is_whole: true }
const hours_of_sun = Limits { low: 0.1, high: 24.0 }

// If it has a `kind`, each window or each neighbor has one of its own.
pub table Quantity | label: Str        | kind: Kind? | unit: Unit | widest: Limits {
  latitude         | "Latitude"        | none        | :degrees   | latitudes
  floor            | "Floor"           | none        | :plain     | floors
  top_floor        | "Top floor"       | none        | :plain     | floors
  floor_height     | "Floor to floor"  | none        | :meters    | floor_heights
  facing           | "Window faces"    | :window     | :direction | bearings
  overhang_depth   | "Overhang depth"  | :window     | :meters    | balcony_depths
  overhang_width   | "Overhang width"  | :window     | :meters    | balcony_widths
  place_direction  | "Place direction" | :window     | :direction | bearings
  place_distance   | "Place distance"  | :window     | :meters    | window_distances
  direction        | "Direction"       | :neighbor   | :direction | bearings
  distance         | "Distance"        | :neighbor   | :meters    | lengths
  height           | "Height"          | :neighbor   | :meters    | lengths
  width            | "Width"           | :neighbor   | :meters    | lengths
  depth            | "Depth"           | :neighbor   | :meters    | lengths
  rotation         | "Rotation"        | :neighbor   | :degrees   | bearings
  sun              | "Sun each day"    | none        | :hours     | hours_of_sun
}

pub fn Quantity.limits(self, site: Site) -> Limits {
  if self == :floor { Limits { ..@widest, high: F64(site.floors) } } else { @widest }
}

// A slider covers just the usual part of the limits, in steps that suit a drag.
pub data Travel { low: F64, high: F64, step: F64 = 1.0 }

pub fn Quantity.travel(self, site: Site) -> Travel {
  match self {
    :latitude => Travel { low: -70.0, high: 70.0, step: 0.1 }
    :floor => Travel { low: 1.0, high: F64(site.floors) }
    :top_floor => Travel { low: 1.0, high: 80.0 }
    :floor_height => Travel { low: 2.4, high: 4.5, step: 0.05 }
    :facing | :place_direction | :direction => Travel { low: 0.0, high: 359.0 }
    :overhang_depth => Travel { low: 0.0, high: 4.0, step: 0.1 }
    :overhang_width => Travel { low: 1.0, high: 15.0, step: 0.5 }
    :place_distance => Travel { low: 0.0, high: 50.0, step: 0.5 }
    :distance => Travel { low: 5.0, high: 250.0 }
    :height => Travel { low: 3.0, high: 250.0 }
    :width | :depth => Travel { low: 5.0, high: 120.0 }
    :rotation => Travel { low: 0.0, high: 179.0 }
    :sun => Travel { low: 0.25, high: 12.0, step: 0.25 }
  }
}

// `index` says which window or neighbor, if it has a kind. This is none if there's no such one.
pub fn Quantity.number_in(self, study: Study, index: Int) -> F64? {
  site = study.site
  (window, building) = (site.windows.get(index), site.buildings.get(index))
  match self {
    :latitude => site.latitude
    :floor => F64(study.floor)
    :top_floor => F64(site.floors)
    :floor_height => site.floor_height
    :facing => F64(try window?.facing)
    :overhang_depth => window?.balcony.depth
    :overhang_width => window?.balcony.width
    :place_direction => F64(try window?.bearing)
    :place_distance => window?.distance
    :direction => F64(try building?.bearing)
    :distance => building?.distance
    :height => building?.height
    :width => building?.width
    :depth => building?.depth
    :rotation => F64(try building?.rotation)
    :sun => (F64(study.wish.minutes) / 60.0).round_to(2)
  }
}

// The reverse of `number_in`. A test checks that each is read back from where this puts it.
// A floor above the top becomes the top one, since that can drop while a slider is being pressed.
pub fn Quantity.set_in(self, edit study: Study, index: Int, number: F64) {
  require @widest.allows(number)

  var site = copy study.site
  match self {
    :latitude => site.latitude = number
    :floor => study.floor = min(number.to_int_clamped(), site.floors)
    :top_floor => site.floors = number.to_int_clamped()
    :floor_height => site.floor_height = number
    :facing => site.windows[index].facing = nearest_bearing(number)
    :overhang_depth => site.windows[index].balcony.depth = number
    :overhang_width => site.windows[index].balcony.width = number
    :place_direction => site.windows[index].bearing = nearest_bearing(number)
    :place_distance => site.windows[index].distance = number
    :direction => site.buildings[index].bearing = nearest_bearing(number)
    :distance => site.buildings[index].distance = number
    :height => site.buildings[index].height = number
    :width => site.buildings[index].width = number
    :depth => site.buildings[index].depth = number
    :rotation => site.buildings[index].rotation = nearest_bearing(number)
    :sun => study.wish.minutes = (number * 60.0).round().to_int_clamped()
  }

  study = study.with_site(site)
}
