import ./calendar { noon }
import ./samples {
  facing, first_view, light_at, midsummer, midwinter, one_window, open_site, shaded_site, slab,
  tower,
}
import ./site { Building }

test "a south wall has the midsummer sun behind it early and late" {
  outlook = first_view(open_site)
  expect light_at(outlook, 1, midsummer, 2 * 60) == :night
  expect light_at(outlook, 1, midsummer, 7 * 60) == :blocked(:wall)
  expect light_at(outlook, 1, midsummer, noon) == :sunny
  expect light_at(outlook, 1, midsummer, 17 * 60) == :blocked(:wall)
}

test "an east window loses the sun exactly at noon" {
  outlook = first_view(facing(open_site, 90))
  expect light_at(outlook, 1, midwinter, noon - 1) == :sunny
  expect light_at(outlook, 1, midwinter, noon) == :blocked(:wall)
}

test "an overhang hides the high sun, and lets the low sun in" {
  // The midsummer sun is 61.9° high, so it rises the 1.8 m to the ceiling in 0.96 m.
  deep =
    first_view(Site { ..open_site, windows: one_window(180, Balcony { depth: 1.0, width: 4.0 }) })
  shallow =
    first_view(Site { ..open_site, windows: one_window(180, Balcony { depth: 0.9, width: 4.0 }) })
  expect light_at(deep, 1, midsummer, noon) == :blocked(:balcony)
  expect light_at(deep, 1, midwinter, noon) == :sunny
  expect light_at(shallow, 1, midsummer, noon) == :sunny
}

test "a tower's shadow reaches as far up the wall as trigonometry says" {
  // That's 60 m less 50 m × tan 15.06°, or 46.5 m. Floor 16's window is at 46.2 m.
  outlook = first_view(shaded_site)
  expect light_at(outlook, 16, midwinter, noon) == :blocked(:building(0))
  expect light_at(outlook, 17, midwinter, noon) == :sunny
  expect outlook.lowest_sunny_floor(outlook.ray_at(midwinter, noon)) == 17
}

test "of two buildings in the way, the nearer is named, in whichever order they're listed" {
  far = Building { ..tower, distance: 200.0, height: 300.0 }
  far_first = first_view(Site { ..open_site, buildings: [far, tower] })
  far_last = first_view(Site { ..open_site, buildings: [tower, far] })
  expect light_at(far_first, 1, midwinter, noon) == :blocked(:building(1))
  expect light_at(far_last, 1, midwinter, noon) == :blocked(:building(0))
  expect light_at(far_last, 30, midwinter, noon) == :blocked(:building(1))
}

test "a tower that's hidden behind a long slab isn't named for the slab's shade" {
  outlook = first_view(Site { ..open_site, buildings: [tower, slab] })
  expect light_at(outlook, 1, midwinter, noon) == :blocked(:building(1))
}

test "a building behind the window casts no shadow on it" {
  outlook = first_view(Site { ..open_site, buildings: [Building { ..tower, bearing: 0 }] })
  expect light_at(outlook, 1, midwinter, noon) == :sunny
}

// This is the middle of the tower's near wall.
const at_the_tower = Window { ..open_site.windows[0], bearing: 180, distance: 50.0 }

test "a window that's off to one side sees past the tower" {
  window = Window { ..at_the_tower, bearing: 90, distance: 10.5 }
  expect light_at(Outlook(shaded_site, window), 1, midwinter, noon) == :sunny
  expect light_at(Outlook(shaded_site, window), 1, midwinter, noon + 60) == :blocked(:building(0))
}

test "a neighbor that's around a window is always in the way, after its wall and its overhang" {
  // The slab is listed first, and is only 1 m from the window.
  site = Site { ..open_site, buildings: [Building { ..slab, bearing: 180, distance: 51.0 }, tower] }
  outlook = Outlook(site, Window { ..at_the_tower, balcony: Balcony { depth: 1.0, width: 4.0 } })
  expect light_at(outlook, 1, midwinter, noon) == :blocked(:building(1))
  expect light_at(outlook, 1, midsummer, noon) == :blocked(:balcony)
  expect light_at(outlook, 1, midsummer, 7 * 60) == :blocked(:wall)
}

test "a window that's right on an outline is within it, however that's turned" {
  for bearing in 0..360 {
    site = Site { ..open_site, buildings: [Building { ..tower, bearing, rotation: bearing / 2 }] }
    expect Outlook(site, Window { ..at_the_tower, bearing }).blocks[0].is_around_window
    outside = Outlook(site, Window { ..at_the_tower, bearing, distance: 49.99 })
    expect not outside.blocks[0].is_around_window
  }
}

test "a roof that's level with the window takes nothing, and one a centimeter higher takes all" {
  (tenths, is_level) = (each(20..=45), each(true, false))
  for floor in 1..=30 {
    height = F64((floor - 1) * tenths + 12) / 10.0 + (if is_level { 0.0 } else { 0.01 })
    buildings: List<Building> = [Building { ..tower, height }]
    site = Site { ..open_site, floor_height: F64(tenths) / 10.0, buildings }
    outlook = Outlook(site, at_the_tower)
    expect (light_at(outlook, floor, midwinter, noon) == :sunny) == is_level
    expect outlook.blocks[0].encloses(site.elevation(floor)) != is_level
  }
}
