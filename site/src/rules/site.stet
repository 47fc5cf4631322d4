// What the agent enters about the apartment and its neighbors. Lengths are in meters, and all the
// buildings stand on the same level ground.
import json { Json }
import ./compass { Bearing, Point, toward }
import ./limits { Limits }
import ./sun { Latitude }

pub const most_floors = 120
pub const most_buildings = 10
pub const most_windows = 4

// Sun is judged at the middle of the window, which is this far above the floor.
pub const window_height = 1.2

// Floor 1 is at street level.
pub type Floor = Int where 1 <= it <= most_floors

pub const floor_heights = Limits { low: 2.0, high: 8.0 }
pub const balcony_depths = Limits { low: 0.0, high: 10.0 }
pub const balcony_widths = Limits { low: 1.0, high: 100.0 }
pub const window_distances = Limits { low: 0.0, high: 50.0 }
pub const lengths = Limits { low: 1.0, high: 1000.0 }

pub type FloorHeight = F64 where floor_heights.low <= it <= floor_heights.high
pub type BalconyDepth = F64 where balcony_depths.low <= it <= balcony_depths.high
pub type BalconyWidth = F64 where balcony_widths.low <= it <= balcony_widths.high
pub type WindowDistance = F64 where window_distances.low <= it <= window_distances.high
pub type Length = F64 where lengths.low <= it <= lengths.high

// A neighbor is a box. From the first window, its middle lies at `bearing`, and `distance` is how
// far it is to its wall along that line, so no entry can put that window inside it. With a
// `rotation` of 0, its width runs from east to west.
pub data Building {
  name: Text,
  bearing: Bearing,
  distance: Length,
  width: Length,
  depth: Length,
  height: Length,
  rotation: Bearing = 0,
}

// An overhang is a slab at ceiling height, centered on its window.
pub data Balcony { depth: BalconyDepth, width: BalconyWidth }

// `bearing` and `distance` give its place, from the first window.
pub data Window {
  name: Text,
  facing: Bearing,
  balcony: Balcony,
  bearing: Bearing = 0,
  distance: WindowDistance = 0.0,
}

pub fn Window.place(self) -> Point { toward(F64(@bearing)) * @distance }

// On every floor below the top, each window has its overhang.
pub data Site {
  latitude: Latitude,
  floors: Floor,
  floor_height: FloorHeight,
  has_top_overhang: Bool = true,
  windows: List<Window>,
  buildings: List<Building>,
}
  where buildings.size <= most_buildings
    and 1 <= windows.size <= most_windows
    and windows[0].distance == 0.0

pub Site is Json {
  version = 2

  fn upgrade(take old: SiteV1) -> Site {
    balcony = Balcony { depth: old.balcony.depth, width: old.balcony.width }
    Site {
      latitude: old.latitude,
      floors: old.floors,
      floor_height: old.floor_height,
      has_top_overhang: old.balcony.is_over_top_floor,
      windows: [Window { name: "Window 1", facing: old.facing, balcony }],
      buildings: old.buildings,
    }
  }
}

// Links and saved studies from when there was just one window have these.
data BalconyV1 { depth: BalconyDepth, width: BalconyWidth, is_over_top_floor: Bool = true }

data SiteV1 {
  latitude: Latitude,
  facing: Bearing,
  floors: Floor,
  floor_height: FloorHeight,
  balcony: BalconyV1,
  buildings: List<Building>,
} where buildings.size <= most_buildings

pub SiteV1 is Json

// How far above the street the middle of each window is.
pub fn Site.elevation(self, floor: Floor) -> F64 { F64(floor - 1) * @floor_height + window_height }

// A window to start from. It's at the first one's place, and looks out of another side of the home.
pub fn Site.new_window(self) -> Window {
  var number = @windows.size + 1
  while @windows.any(it => it.name == "Window {number}") { number += 1 }

  sides = [90, 270, 180].map(turn => (@windows[0].facing + turn) % 360)
  facing = sides.first_where(side => @windows.all(it => it.facing != side)) else sides[0]
  Window {
    name: "Window {number}",
    facing,
    balcony: Balcony { depth: 1.2, width: 4.0 },
    bearing: facing,
  }
}

// A building to start from. It stands in the emptiest part of the view, and its name isn't in use.
pub fn Site.new_building(self) -> Building {
  var number = @buildings.size + 1
  while @buildings.any(it => it.name == "Building {number}") { number += 1 }

  facing = @windows[0].facing
  in_view = [0, -25, 25, -50, 50, -75, 75].map(aside => (facing + aside).floor_mod(360))
  bearing = in_view.min_by(it => -@gap_around(it)) else facing
  Building {
    name: "Building {number}",
    bearing,
    distance: 60.0,
    width: 24.0,
    depth: 20.0,
    height: 50.0,
    rotation: facing % 180,
  }
}

// How many degrees it is from this bearing to the closest building's.
fn Site.gap_around(self, bearing: Int) -> Int {
  @buildings.map(it => ((it.bearing - bearing + 180).floor_mod(360) - 180).abs()).min() else 180
}
