// A study's figures, counted a minute at a time from the slow model, for the page's tests to
// compare with. It takes its dates from std's calendar, and calls none of the rules' sums or
// searches.
import random
import time
import ./calendar { DateRange, Day }
import ./model { modeled_day, modeled_window, with_more_windows }
import ./outlook { Light }
import ./samples { one_window }
import ./site { Balcony, Building, Floor, Site, Window }
import ./study { Study }
import ./wish { Hours, Season, Wish, all_day }

pub fn date_in_2028(day: Day) -> time.Date {
  time.Date.parse("2028-01-01")?.plus_days(day) else panic("that's a date")
}

pub fn days_in_month(month: Int) -> List<Day> {
  List.filled_by(366, day => Day(day)).filter(day => Int(date_in_2028(day).month) == month)
}

// The days of the wish, from its first to its last.
pub fn season_days(study: Study) -> List<Day> {
  first_month = match study.wish.season {
    :winter => 12
    :spring => 3
    :summer => 6
    :autumn => 9
    :year => return days_from(0, 365)
    :dates => return days_from(study.wish.dates.first, study.wish.dates.last)
  }

  delay = if study.site.latitude < 0.0 { 6 } else { 0 }
  [0, 1, 2].flat_map(i => days_in_month((first_month - 1 + delay + i) % 12 + 1))
}

fn days_from(first: Day, last: Day) -> List<Day> {
  List.filled_by((last - first + 366) % 366 + 1, i => Day((first + i) % 366))
}

// What's in the first span of a whole day's minutes, and then what the second adds to that.
pub fn in_wished_hours<T: Copy>(wish: Wish, day: [T]) -> List<T> {
  first = wish.hours
  second = wish.second_hours else first
  day[first.from..first.to]
    + day[min(second.from, first.from)..min(second.to, first.from)]
    + day[max(second.from, first.to)..max(second.to, first.to)]
}

// How a floor fares in the wish's hours. Of days that are equally dark, it has the year's first.
pub data Fare { least: Int, darkest_day: Day, days_short: Int, is_clear: Bool }

pub fn fare(study: Study, floor: Floor) -> Fare {
  var sun = List<(Int, Day)>(), is_clear = true
  for day in season_days(study) {
    lights = in_wished_hours(study.wish, modeled_day(study.site, floor, day))
    sun.push((sunny_minutes(lights), day))
    if lights.any(light => light is :blocked(:building(_))) { is_clear = false }
  }

  (least, darkest_day) = sun.min() else panic("a season has days")
  Fare { least, darkest_day, days_short: sun.count(it => it.0 < study.wish.minutes), is_clear }
}

// The lowest floor where this window would meet the wish by itself.
pub fn lowest_alone(study: Study, window: Window) -> Floor? {
  days = season_days(study)
  List.filled_by(study.site.floors, i => Floor(i + 1)).first_where(floor => days.all(day => {
    lights = modeled_window(study.site, window, floor, day)
    sunny_minutes(in_wished_hours(study.wish, lights)) >= study.wish.minutes
  }))
}

pub fn sunny_minutes(lights: [Light]) -> Int { lights.count(light => light == :sunny) }
pub fn daylight_minutes(lights: [Light]) -> Int { lights.count(light => light != :night) }

// Where each unbroken stretch of this light begins, and the minute after it.
pub fn stretches(lights: [Light], light: Light) -> List<(Int, Int)> {
  var found = List<(Int, Int)>(), from = 0
  for minute, it in lights {
    if it != light { continue }
    if minute == 0 or lights[minute - 1] != light { from = minute }
    if lights.get(minute + 1) != light { found.push((from, minute + 1)) }
  }

  found
}

// A site where the floor matters. Its window looks roughly toward the noon sun, past neighbors that
// are about as tall as its own building.
fn contested_site(seed: u32, is_north: Bool) -> Site {
  var rng = random.new(seed)
  latitude = (30.0 + rng.float() * 30.0) * (if is_north { 1.0 } else { -1.0 })
  facing = ((if is_north { 130 } else { 310 }) + rng.below(101)) % 360
  Site {
    latitude,
    floors: 14 + rng.below(8),
    floor_height: 2.5 + rng.float() * 2.0,
    windows: one_window(facing, Balcony {
      depth: rng.float() * 1.2,
      width: 1.0 + rng.float() * 5.0,
    }),
    buildings: List.filled_by(2 + rng.below(3), _ => Building {
      name: "",
      bearing: (facing + 300 + rng.below(121)) % 360,
      distance: 8.0 + rng.float() * 25.0,
      width: 10.0 + rng.float() * 25.0,
      depth: 10.0 + rng.float() * 15.0,
      height: 30.0 + rng.float() * 45.0,
      rotation: rng.below(360),
    }),
  }
}

// The wish is for just what one of the upper floors gets, so that a minute decides the answer.
// Twelve seeds in a row have every kind of season, on each side of the equator.
pub fn close_study(seed: u32) -> Study {
  var rng = random.new(seed + 1000)
  site = contested_site(seed, seed % 12 < 6)
  part_of_day = Hours { from: 420 + rng.below(240), to: 780 + rng.below(240) }
  var study = Study {
    site,
    floor: 1 + rng.below(site.floors),
    wish: Wish {
      minutes: 1,
      hours: if rng.below(2) == 0 { all_day } else { part_of_day },
      season: Season.all[Int(seed) % Season.all.size],
      dates: DateRange { first: rng.below(366), last: rng.below(366) },
    },
  }

  study.wish.minutes = max(fare(study, site.floors - rng.below(8)).least, 1)
  study
}

// The same with more windows. For an even seed, the wish is again for just what one floor gets.
pub fn corner_study(seed: u32) -> Study {
  var study = close_study(seed)
  study.site = with_more_windows(study.site, seed)
  study.site.has_top_overhang = seed % 3 != 0
  if seed % 2 == 0 {
    study.wish.minutes = max(fare(study, study.site.floors - 3).least, 1)
  }

  study
}

// The same with two spans of hours, for one window or several. Six seeds in a row have spans that
// are apart, touch, overlap, nest, begin together and fill the day. The next six swap them.
pub fn two_span_study(seed: u32) -> Study {
  var rng = random.new(seed + 2000)
  var study = if seed % 4 == 3 { corner_study(seed) } else { close_study(seed) }
  (a, b, c, d) =
    (420 + rng.below(120), 600 + rng.below(90), 750 + rng.below(90), 900 + rng.below(120))
  (one, other) = [
    (Hours { from: a, to: b }, Hours { from: c, to: d }),
    (Hours { from: a, to: b }, Hours { from: b, to: d }),
    (Hours { from: a, to: c }, Hours { from: b, to: d }),
    (Hours { from: a, to: d }, Hours { from: b, to: c }),
    (Hours { from: a, to: b }, Hours { from: a, to: d }),
    (Hours { from: 0, to: c }, Hours { from: b, to: 1440 }),
  ][Int(seed) % 6]
  (study.wish.hours, study.wish.second_hours) = if seed % 12 < 6 {
    (one, other)
  } else {
    (other, one)
  }

  study.wish.minutes = max(fare(study, study.site.floors - rng.below(8)).least, 1)
  study
}
