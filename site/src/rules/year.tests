import ./samples { facing, open_site, shaded_site }
import ./site { Site }

test "on the equator, an east window has six hours of sun on every day" {
  year = Year(Apartment(Site { ..facing(open_site, 90), latitude: 0.0 }), 1)
  expect (year.sunny(), year.daylight()) == (366 * 360, 366 * 720)
  expect year.summary(:february) == MonthSummary {
    month: :february,
    total: 29 * 360,
    average: 360,
    least: 360,
    most: 360,
    main_obstacle: :wall,
  }
}

test "a floor above the tower has the year that it would have with no tower" {
  // The tower is 60 m high, and floor 21's window is at 61.2 m.
  open_year = Year(Apartment(open_site), 1)
  expect Year(Apartment(shaded_site), 21) == open_year
  expect open_year.summary(:december).main_obstacle is none
  expect Year(Apartment(shaded_site), 16).summary(:december).main_obstacle == :building(0)
}
