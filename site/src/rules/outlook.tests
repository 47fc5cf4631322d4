import ./calendar { noon }
import ./samples {
  facing, first_view, midsummer, midwinter, one_window, open_site, shaded_site, slab, tower,
}
import ./site { Building }

test "a south wall has the midsummer sun behind it early and late" {
  outlook = first_view(open_site)
  expect outlook.light_at(1, midsummer, 2 * 60) == :night
  expect outlook.light_at(1, midsummer, 7 * 60) == :blocked(:wall)
  expect outlook.light_at(1, midsummer, noon) == :sunny
  expect outlook.light_at(1, midsummer, 17 * 60) == :blocked(:wall)
}

test "an east window loses the sun exactly at noon" {
  outlook = first_view(facing(open_site, 90))
  expect outlook.light_at(1, midwinter, noon - 1) == :sunny
  expect outlook.light_at(1, midwinter, noon) == :blocked(:wall)
}

test "an overhang hides the high sun, and lets the low sun in" {
  // The midsummer sun is 61.9° high, so it rises the 1.8 m to the ceiling in 0.96 m.
  deep =
    first_view(Site { ..open_site, windows: one_window(180, Balcony { depth: 1.0, width: 4.0 }) })
  shallow =
    first_view(Site { ..open_site, windows: one_window(180, Balcony { depth: 0.9, width: 4.0 }) })
  expect deep.light_at(1, midsummer, noon) == :blocked(:balcony)
  expect deep.light_at(1, midwinter, noon) == :sunny
  expect shallow.light_at(1, midsummer, noon) == :sunny
}

test "a tower's shadow reaches as far up the wall as trigonometry says" {
  // That's 60 m less 50 m × tan 15.06°, or 46.5 m. Floor 16's window is at 46.2 m.
  outlook = first_view(shaded_site)
  expect outlook.light_at(16, midwinter, noon) == :blocked(:building(0))
  expect outlook.light_at(17, midwinter, noon) == :sunny
  expect outlook.lowest_sunny_floor(outlook.ray_at(midwinter, noon)) == 17
}

test "of two buildings in the way, the nearer is named, in whichever order they're listed" {
  far = Building { ..tower, distance: 200.0, height: 300.0 }
  far_first = first_view(Site { ..open_site, buildings: [far, tower] })
  far_last = first_view(Site { ..open_site, buildings: [tower, far] })
  expect far_first.light_at(1, midwinter, noon) == :blocked(:building(1))
  expect far_last.light_at(1, midwinter, noon) == :blocked(:building(0))
  expect far_last.light_at(30, midwinter, noon) == :blocked(:building(1))
}

test "a tower that's hidden behind a long slab isn't named for the slab's shade" {
  outlook = first_view(Site { ..open_site, buildings: [tower, slab] })
  expect outlook.light_at(1, midwinter, noon) == :blocked(:building(1))
}

test "a building behind the window casts no shadow on it" {
  outlook = first_view(Site { ..open_site, buildings: [Building { ..tower, bearing: 0 }] })
  expect outlook.light_at(1, midwinter, noon) == :sunny
}
