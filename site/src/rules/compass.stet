// Places and directions on the level, measured from a window.

// Degrees clockwise from true north.
pub type Bearing = Int where 0 <= it < 360

pub data Point { east: F64, north: F64 }
pub Point is vector

pub const origin = Point { east: 0.0, north: 0.0 }

// The point that's one unit away, at this many degrees clockwise from north.
pub fn toward(degrees: F64) -> Point {
  Point { east: degrees.to_radians().sin(), north: degrees.to_radians().cos() }
}

pub fn Point.length(self) -> F64 { @east.hypot(@north) }

// Degrees clockwise from north, from 0 to 360.
pub fn Point.degrees(self) -> F64 { @east.atan2(@north).to_degrees().floor_mod(360.0) }

// How far this point lies in a direction whose length is 1.
pub fn Point.along(self, direction: Point) -> F64 {
  @east * direction.east + @north * direction.north
}

pub fn Point.turned_right(self) -> Point { Point { east: @north, north: -@east } }

pub fn nearest_bearing(degrees: F64) -> Bearing {
  degrees.round().to_int_clamped(-720, 720).floor_mod(360)
}

expect toward(90.0).east == 1.0 and toward(180.0).north == -1.0
expect Point { east: -2.0, north: 0.0 }.degrees() == 270.0
expect Point { east: 0.0, north: 1.0 }.turned_right().degrees() == 90.0
expect nearest_bearing(359.6) == 0 and nearest_bearing(-10.2) == 350
