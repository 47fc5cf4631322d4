import ../rules/calendar { Day, minutes_in_day }
import ../rules/model { crowded_site, flush_site, modeled_window, with_more_windows }
import ../rules/outlook { Light }
import ../rules/samples { first_view, shaded_site }
import ../rules/site { Floor, Site, Window }
import ./shapes { encloses, spots_of }

test "a tower is drawn at the angles that it spans" {
  // From floor 1, its near wall is 50 m away, 10 m to each side, and rises 58.8 m.
  spots = spots_of(walls(first_view(shaded_site), 1.2)[0].outline)
  expect spots.map(it => it.x).min() == panorama.x_of(-11.3099).round_to(1)
  expect spots.map(it => it.x).max() == panorama.x_of(11.3099).round_to(1)
  expect spots.map(it => it.y).min() == panorama.y_of(49.62).round_to(1)
}

test "the sun is drawn behind the first thing that its ray meets" (seed: u32, day: Day) {
  site = with_more_windows(each(crowded_site(seed), flush_site(seed)), seed)
  window = site.windows[each(0, 1)]
  outlook = Outlook(site, window)
  var painted = List<(Light, List<Spot>)>()
  for wall in walls(outlook, site.elevation(site.floors)) {
    painted.push((:blocked(:building(wall.index)), spots_of(wall.outline)))
  }

  painted.push((:blocked(:balcony), spots_of(panorama.overhang(outlook))))

  lights = modeled_window(site, window, site.floors, day)
  for minute in 0..minutes_in_day by 7 {
    (ray, light) = (outlook.ray_at(day, minute), lights[minute])
    if light is :night | :blocked(:wall) { continue }

    // An outline is made of straight pieces, so look a fifth of a degree around the sun.
    sun = panorama.sun_spot(outlook, ray)
    expect [(0.0, 0.0), (-1.0, -1.0), (-1.0, 1.0), (1.0, -1.0), (1.0, 1.0)].any(((dx, dy)) => {
      on_top = painted.last_where(it => encloses(it.1, Spot { x: sun.x + dx, y: sun.y + dy }))
      (on_top?.0 else :sunny) == light
    })
  }
}

test "any site's walls can be put in order, and none is lost" (site: Site, floor: Floor) {
  for window in site.windows {
    (outlook, elevation) = (Outlook(site, window), site.elevation(floor))
    painted = walls(outlook, elevation)
    for tower in in_sight(outlook, elevation) {
      block = outlook.blocks[tower.index]
      is_underfoot = block.is_around_window and not block.encloses(elevation)
      expect painted.any(wall => wall.index == tower.index and wall.is_roof == is_underfoot)
    }
  }
}

test "from within a neighbor's outline, it fills the view or its roof is underfoot" {
  window = Window { ..shaded_site.windows[0], bearing: 180, distance: 50.0 }
  outlook = Outlook(shaded_site, window)
  (elevation, is_inside) = each((58.2, true), (61.2, false))
  painted = walls(outlook, elevation)
  expect painted.all(wall => wall.is_roof != is_inside)
  for (altitude, is_covered) in [(80.0, is_inside), (1.0, is_inside), (-19.0, true)] {
    spot = Spot { x: panorama.x_of(10.0), y: panorama.y_of(altitude) }
    expect painted.any(wall => encloses(spots_of(wall.outline), spot)) == is_covered
  }

  expect in_sight(outlook, elevation).map(tag => tag.index) == [0]
}
