// The numbers that have a field, so that one can be named and read while its field isn't shown.
import ./state

pub table Quantity | label: Str {
  latitude         | "Latitude"
  floor            | "Floor"
  top_floor        | "Top floor"
  floor_height     | "Floor to floor"
  facing           | "Window faces"
  overhang_depth   | "Overhang depth"
  overhang_width   | "Overhang width"
  place_direction  | "Place direction"
  place_distance   | "Place distance"
  direction        | "Direction"
  distance         | "Distance"
  height           | "Height"
  width            | "Width"
  depth            | "Depth"
  rotation         | "Rotation"
  sun              | "Sun each day"
}

// `owner` is the name that its window or its neighbor is shown under, if it belongs to one.
pub data Field { quantity: Quantity, owner: Text? }

pub fn Field.name(self) -> Text {
  if @owner is some(owner) { "{owner}’s {@quantity.label}" } else { @quantity.label }
}

// This is none if its owner has gone.
pub fn in_use(field: Field) -> F64? {
  site = state.site
  window = state.window_names.find_where(it => it == field.owner).map(i => site.windows[i])
  building = state.neighbor_names.find_where(it => it == field.owner).map(i => site.buildings[i])
  match field.quantity {
    :latitude => site.latitude
    :floor => F64(state.floor)
    :top_floor => F64(site.floors)
    :floor_height => site.floor_height
    :facing => F64(try window?.facing)
    :overhang_depth => window?.balcony.depth
    :overhang_width => window?.balcony.width
    :place_direction => F64(try window?.bearing)
    :place_distance => window?.distance
    :direction => F64(try building?.bearing)
    :distance => building?.distance
    :height => building?.height
    :width => building?.width
    :depth => building?.depth
    :rotation => F64(try building?.rotation)
    :sun => (F64(state.wish.minutes) / 60.0).round_to(2)
  }
}
