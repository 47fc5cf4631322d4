import ../rules/calendar { Day, minutes_in_day }
import ../rules/model { crowded_site, flush_site, modeled_day }
import ../rules/outlook { Light }
import ../rules/samples { first_view, shaded_site }
import ../rules/site { Floor, Site }
import ./shapes { encloses, spots_of }

test "a tower is drawn at the angles that it spans" {
  // From floor 1, its near wall is 50 m away, 10 m to each side, and rises 58.8 m.
  spots = spots_of(walls(first_view(shaded_site), 1.2)[0].outline)
  expect spots.map(it => it.x).min() == panorama.x_of(-11.3099).round_to(1)
  expect spots.map(it => it.x).max() == panorama.x_of(11.3099).round_to(1)
  expect spots.map(it => it.y).min() == panorama.y_of(49.62).round_to(1)
}

test "the sun is drawn behind the first thing that its ray meets" (seed: u32, day: Day) {
  site = each(crowded_site(seed), flush_site(seed))
  outlook = first_view(site)
  var painted = List<(Light, List<Spot>)>()
  for wall in walls(outlook, site.elevation(site.floors)) {
    painted.push((:blocked(:building(wall.index)), spots_of(wall.outline)))
  }

  painted.push((:blocked(:balcony), spots_of(panorama.overhang(outlook))))

  lights = modeled_day(site, site.floors, day)
  for minute in 0..minutes_in_day by 7 {
    (ray, light) = (outlook.ray_at(day, minute), lights[minute])
    if light is :night | :blocked(:wall) { continue }

    // An outline is made of straight pieces, so look a fifth of a degree around the sun.
    sun = panorama.sun_spot(outlook, ray)
    expect [(0.0, 0.0), (-1.0, -1.0), (-1.0, 1.0), (1.0, -1.0), (1.0, 1.0)].any(((dx, dy)) => {
      on_top = painted.last_where(it => encloses(it.1, Spot { x: sun.x + dx, y: sun.y + dy }))
      (on_top?.0 else :sunny) == light
    })
  }
}

test "any site's walls can be put in order, and none is lost" (site: Site, floor: Floor) {
  (outlook, elevation) = (first_view(site), site.elevation(floor))
  painted = walls(outlook, elevation)
  for tower in in_sight(outlook, elevation) {
    expect painted.any(wall => wall.index == tower.index and not wall.is_roof)
  }
}
