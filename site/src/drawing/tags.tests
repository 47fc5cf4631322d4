import ../rules/compass
import ../rules/model { corner_site, crowded_site }
import ../rules/outlook { Outlook }
import ../rules/samples { first_view }
import ../rules/site { Floor, Site, most_buildings }
import ./map { Frame }
import ./panorama
import ./shapes { spots_of }
import ./towers

// Each spot is the middle of a square that's `size` across.
fn expect_legible(spots: [Spot], size: F64, width: F64, height: F64) {
  for i, spot in spots {
    expect size / 2.0 <= spot.x <= width - size / 2.0
    expect size / 2.0 <= spot.y <= height - size / 2.0
    expect spots[..i].all(it => max((it.x - spot.x).abs(), (it.y - spot.y).abs()) >= size)
  }
}

// The same site with ten neighbors, which repeat those that it has.
fn filled(site: Site) -> Site {
  if site.buildings.is_empty() { return site }
  buildings = List.filled_by(most_buildings, i => site.buildings[i % site.buildings.size])
  Site { ..site, buildings }
}

// A tag is 1.6 em across, and the largest lettering is 32 on the skyline and 10.5 on the plan.
test "on any site, the tags are apart and inside their pictures" (
  site: Site,
  floor: Floor,
  seed: u32,
) {
  outlook = first_view(filled(each(site, crowded_site(seed))))
  on_skyline = towers.in_sight(outlook, site.elevation(floor)).map(tag => tag.spot)
  expect_legible(on_skyline, 1.6 * 32.0, panorama.width, panorama.height)

  frame = Frame.around(outlook.blocks, site.windows)
  knobs = each([frame.spot(compass.origin)].list(), frame.knobs(site.windows).map(it => it.spot))
  on_plan = frame.tags(outlook.blocks, knobs)
  expect_legible(on_plan.map(tag => tag.spot) + knobs, 1.6 * 10.5, map.width, map.height)
  expect on_plan.size == outlook.blocks.size
  for tag in on_plan {
    expect outlook.blocks[tag.index].is_within(0.0, frame.point(tag.anchor))
  }
}

test "each neighbor that's drawn on the skyline has a tag, which points to its own roofline" (
  seed: u32,
) {
  site = corner_site(seed)
  (outlook, elevation) = (Outlook(site, site.windows[each(0, 1)]), site.elevation(site.floors))
  (walls, in_sight) = (towers.walls(outlook, elevation), towers.in_sight(outlook, elevation))
  expect walls.all(wall => wall.is_roof or in_sight.any(tag => tag.index == wall.index))

  if outlook.blocks.any(block => block.encloses(elevation)) { return }  // It has no roofline.

  // An outline has a point at least every degree, which is five units.
  for tag in in_sight {
    outline = walls.filter(it => it.index == tag.index).flat_map(it => spots_of(it.outline))
    expect outline.any(it => (it.x - tag.anchor.x).hypot(it.y - tag.anchor.y) < 10.0)
  }
}

test "each window's arrow points its way, and has a knob to itself, even if they're all alike" (
  seed: u32,
) {
  var site = corner_site(seed)
  if each(false, true) {
    site.windows = [site.windows[0]] + List.filled(3, site.windows[each(0, 1)])
  }

  frame = Frame.around(first_view(site).blocks, site.windows)
  knobs = frame.knobs(site.windows)
  expect knobs.size == site.windows.size
  expect_legible(knobs.map(it => it.spot), 22.0, map.width, map.height)
  for knob in knobs {
    window = site.windows[knob.index]
    expect compass.nearest_bearing((frame.point(knob.anchor) - window.place()).degrees())
      == window.facing
  }
}
