import ./calendar { Month }

const midsummer = Month.june.day(20)
const midwinter = Month.december.day(21)

fn daylight_minutes(latitude: Latitude, day: Day) -> Int {
  List
    .filled_by(minutes_in_day, minute => track(latitude, day).ray(minute))
    .count(ray => ray.is_daylight())
}

test "the declination follows the almanac" {
  expect declination(midsummer).is_near(23.44, 0.01)
  expect declination(midwinter).is_near(-23.44, 0.01)
  expect declination(Month.january.day(1)).is_near(-23.02, 0.03)

  // The equinoxes of 2028 are at 02:17 on 20 March and 11:45 on 22 September, in UTC.
  expect declination(Month.march.day(20)).is_near(0.16, 0.02)
  expect declination(Month.september.day(22)).is_near(0.0, 0.02)
}

test "the noon sun is in the south in London, and in the north in Sydney" {
  london = track(51.5, midwinter).ray(noon)
  expect london.altitude().is_near(90.0 - 51.5 - 23.44, 0.02)
  expect london.azimuth().is_near(180.0, 0.2)

  sydney = track(-33.9, midsummer).ray(noon)
  expect sydney.altitude().is_near(90.0 - 33.9 - 23.44, 0.02)
  expect sydney.azimuth().is_near(360.0, 0.2)
}

test "the morning sun is in the east" {
  expect 0.0 < track(each(-60.0, 0.0, 60.0), midsummer).ray(9 * 60).azimuth() < 180.0
}

test "days are as long as the sunrise equation says" {
  // In London, 8 minutes for each degree of acos(tan 51.5° × tan 23.44°), which is 56.97°.
  expect daylight_minutes(51.5, midwinter) == 456
  expect daylight_minutes(0.0, midwinter) == 720
  expect daylight_minutes(78.0, midwinter) == 0
  expect daylight_minutes(90.0, midsummer) == 1440
  expect daylight_minutes(-90.0, midsummer) == 0
}

test "a ray's length is 1" (latitude: Latitude, day: Day, minute: Minute) {
  ray = track(latitude, day).ray(minute)
  expect ray.level.length().hypot(ray.up).is_near(1.0, 1e-9)
}
