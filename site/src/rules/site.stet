// What the agent enters about the apartment and its neighbors. Lengths are in meters, and all the
// buildings stand on the same level ground.
import ./compass { Bearing }
import ./sun { Latitude }

pub const most_floors = 120
pub const most_buildings = 10

// Sun is judged at the middle of the window, which is this far above the floor.
pub const window_height = 1.2

// Floor 1 is at street level.
pub type Floor = Int where 1 <= it <= most_floors

pub type FloorHeight = F64 where 2.0 <= it <= 8.0
pub type BalconyDepth = F64 where 0.0 <= it <= 10.0
pub type BalconyWidth = F64 where 1.0 <= it <= 100.0
pub type Length = F64 where 1.0 <= it <= 1000.0

// A neighbor is a box. Its middle lies at `bearing`, and `distance` is how far it is to its wall
// along that line, so no entry can put the window inside it. With a `rotation` of 0, its width runs
// from east to west.
pub data Building {
  name: Text,
  bearing: Bearing,
  distance: Length,
  width: Length,
  depth: Length,
  height: Length,
  rotation: Bearing = 0,
}

// The overhang is a slab at ceiling height, centered on the window. Every floor below the top has
// one.
pub data Balcony { depth: BalconyDepth, width: BalconyWidth, is_over_top_floor: Bool = true }

pub data Site {
  latitude: Latitude,
  facing: Bearing,
  floors: Floor,
  floor_height: FloorHeight,
  balcony: Balcony,
  buildings: List<Building>,
} where buildings.size <= most_buildings

// How far above the street the middle of the window is.
pub fn Site.elevation(self, floor: Floor) -> F64 { F64(floor - 1) * @floor_height + window_height }

// A building to start from. It stands in the emptiest part of the view, and its name isn't in use.
pub fn Site.new_building(self) -> Building {
  var number = @buildings.size + 1
  while @buildings.any(it => it.name == "Building {number}") { number += 1 }

  in_view = [0, -25, 25, -50, 50, -75, 75].map(aside => (@facing + aside).floor_mod(360))
  bearing = in_view.min_by(it => -@gap_around(it)) else @facing
  Building {
    name: "Building {number}",
    bearing,
    distance: 60.0,
    width: 24.0,
    depth: 20.0,
    height: 50.0,
    rotation: @facing % 180,
  }
}

// How many degrees it is from this bearing to the closest building's.
fn Site.gap_around(self, bearing: Int) -> Int {
  @buildings.map(it => ((it.bearing - bearing + 180).floor_mod(360) - 180).abs()).min() else 180
}
