import ./samples { facing, midsummer, midwinter, open_site, shaded_site }
import ./site { Site }

test "a tower to the south cuts the middle out of a winter's day" {
  // The sun is 11.3° from south at an hour angle of 11.9°, which is 48 minutes.
  daylight = Daylight(Apartment(shaded_site), 1, midwinter)
  expect daylight.periods == [
    Period { from: 0, to: 492, light: :night },
    Period { from: 492, to: 672, light: :sunny },
    Period { from: 672, to: 768, light: :blocked(:building(0)) },
    Period { from: 768, to: 948, light: :sunny },
    Period { from: 948, to: 1440, light: :night },
  ]
  expect (daylight.total, daylight.sunny) == (456, 360)
  expect daylight.blocked.size == 1 and daylight.blocked.get(:building(0)) == 96
}

test "a north window gets no winter sun" {
  daylight = Daylight(Apartment(facing(open_site, 0)), 30, midwinter)
  expect daylight.sunny_periods().is_empty() and daylight.blocked.get(:wall) == 456
}

test "a polar night has no daylight to count" {
  daylight = Daylight(Apartment(Site { ..open_site, latitude: 80.0 }), 1, midwinter)
  expect daylight.periods == [Period { from: 0, to: 1440, light: :night }]
  expect daylight.total == 0 and daylight.blocked.is_empty()
}

test "the midnight sun shines into a north window at both ends of the day" {
  daylight = Daylight(Apartment(Site { ..facing(open_site, 0), latitude: 80.0 }), 1, midsummer)
  expect daylight.periods.map(period => period.light) == [:sunny, :blocked(:wall), :sunny]
  expect daylight.total == 1440
}
