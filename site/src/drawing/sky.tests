import ../rules/model { crowded_site, modeled_sun }
import ../rules/samples { first_view }
import ../rules/site { Site }
import ./shapes { spots_of }

// The 21st of each month from December to June.
const marked_days = [355, 20, 51, 80, 111, 141, 172]

fn modeled_spot(site: Site, day: Day, minute: Int) -> Spot {
  (altitude, aside) = modeled_sun(site, day, minute)
  Spot { x: panorama.x_of(aside), y: panorama.y_of(altitude) }
}

// A path's numbers are rounded to a tenth.
fn is_at(spot: Spot, other: Spot) -> Bool {
  spot.x.is_near(other.x, 0.06) and spot.y.is_near(other.y, 0.06)
}

fn expect_line(d: Str, expected: [Spot]) {
  spots = spots_of(d)
  expect spots.size == expected.size
  for i, spot in spots { expect is_at(spot, expected[i]) }
}

test "the months' paths go where the model's sun does" (seed: u32) {
  site = crowded_site(seed)
  minutes = List.filled_by(360, i => i * 4) + [1439]
  expected = marked_days.flat_map(day => minutes.map(minute => modeled_spot(site, day, minute)))
  expect_line(month_lines(first_view(site)), expected)
}

test "each hour's line joins that hour's suns, from December to June" (seed: u32) {
  site = crowded_site(seed)
  expected = List
    .filled_by(24, hour => hour * 60)
    .flat_map(minute => marked_days.map(day => modeled_spot(site, day, minute)))
  expect_line(hour_lines(first_view(site)), expected)
}

test "an hour is marked where its sun is, if that's up and in front of the wall" (
  seed: u32,
  day: Day,
) {
  site = crowded_site(seed)
  marks = hour_marks(first_view(site), day)
  for hour in 0..24 {
    (altitude, aside) = modeled_sun(site, day, hour * 60)
    mark = marks.first_where(it => it.text == "{hour}")
    expect (mark is not none) == (altitude > 0.0 and aside.abs() < 90.0)
    if mark is some(it) { expect is_at(it.spot, modeled_spot(site, day, hour * 60)) }
  }
}
