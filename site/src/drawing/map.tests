import ../rules/calendar { Day, minutes_in_day }
import ../rules/compass
import ../rules/model { crowded_site }
import ../rules/samples { first_view }
import ../rules/site { Site }
import ./shapes { encloses }

test "a shadow lies on the window just when a neighbor is said to block the sun" (
  seed: u32,
  day: Day,
) {
  site = crowded_site(seed)
  outlook = first_view(site)
  frame = Frame.around(outlook.blocks, site.windows)
  for minute in 0..minutes_in_day by 7 {
    ray = outlook.ray_at(day, minute)
    light = outlook.light(site.floors, ray)
    if light is not (:sunny | :blocked(:building(_))) { continue }

    pieces = outlook.blocks.flat_map(block => shadow(block, ray, site.elevation(site.floors)))
    is_covered =
      pieces.any(piece => encloses(piece.map(it => frame.spot(it)), frame.spot(compass.origin)))
    expect is_covered == (light != :sunny)
  }
}

test "every window and every neighbor are in the picture" (site: Site) {
  blocks = first_view(site).blocks
  places = site.windows.map(it => it.place())
  frame = Frame.around(blocks, site.windows)
  for point in blocks.flat_map(block => block.corners()) + places {
    spot = frame.spot(point)
    expect 0.0 < spot.x < width and 0.0 < spot.y < height
    expect (frame.point(spot) - point).length() < 1e-6
  }
}
