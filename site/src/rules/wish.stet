// What the buyer asks for: so much sun a day, between certain hours, all through a season.
import ./calendar { DateRange, Day, Minute, Month, Time, minutes_in_day, month_of, noon }
import ./sun { Latitude }

pub table Season | label: Str {
  winter         | "Winter"
  spring         | "Spring"
  summer         | "Summer"
  autumn         | "Autumn"
  year           | "All year"
  dates          | "Chosen dates"
}

// The minutes from `from`, up to but not including `to`.
pub data Hours { from: Time, to: Time } where from < to

pub const all_day = Hours { from: 0, to: minutes_in_day }

pub type Amount = Int where 1 <= it <= minutes_in_day

// `dates` is only used if the season is `:dates`. The spans of hours are in the order that they
// were entered, and may overlap.
pub data Wish {
  minutes: Amount,
  hours: Hours,
  second_hours: Hours? = none,
  season: Season,
  dates: DateRange,
}

// Whether sun in this minute counts toward the wish.
pub fn Wish.counts(self, minute: Int) -> Bool {
  @hours.from <= minute < @hours.to
    or (@second_hours is some(second) and second.from <= minute < second.to)
}

// The minutes of the day that count, in order. One that's in both spans is only listed once.
pub fn Wish.times(self) -> List<Minute> {
  claim result == range_list(0, minutes_in_day).filter(minute => @counts(minute))
  claim every minute: Minute {
    result.count(it => it == minute) == if @counts(minute) { 1 } else { 0 }
  }

  var times = List<Minute>()
  for minute in 0..minutes_in_day {
    if @counts(minute) { times.push(minute) }
  }

  times
}

// The earlier comes first. Of two that begin together, that's the one that ends first.
pub fn Wish.hours_in_order(self) -> List<Hours> {
  second = @second_hours else return [@hours]
  [@hours, second].sorted_by(it => (it.from, it.to))
}

pub fn Wish.is_all_day(self) -> Bool {
  claim result == every minute in 0..minutes_in_day { @counts(minute) }

  @times().size == minutes_in_day
}

// A second span starts out after work, or before it if the first is already later in the day.
pub fn Wish.new_hours(self) -> Hours {
  if @hours.from < noon {
    Hours { from: 15 * 60, to: 18 * 60 }
  } else {
    Hours { from: 7 * 60, to: 9 * 60 + 30 }
  }
}

// The plain meaning of the days that a wish is about. The equator itself has the north's seasons.
pub spec fn Wish.covers(self, latitude: Latitude, day: Day) -> Bool {
  (north, south) = match month_of(day) {
    :december | :january | :february => (Season.winter, Season.summer)
    :march | :april | :may => (Season.spring, Season.autumn)
    :june | :july | :august => (Season.summer, Season.winter)
    :september | :october | :november => (Season.autumn, Season.spring)
  }

  match @season {
    :year => true
    :dates => @dates.has(day)
    else => @season == if latitude < 0.0 { south } else { north }
  }
}

// A season is three whole months, and comes half a year later south of the equator.
pub fn Wish.date_range(self, latitude: Latitude) -> DateRange {
  claim every day: Day { result.has(day) == @covers(latitude, day) }

  match (@season, latitude >= 0.0) {
    (:winter, true) | (:summer, false) => months(:december, :february)
    (:spring, true) | (:autumn, false) => months(:march, :may)
    (:summer, true) | (:winter, false) => months(:june, :august)
    (:autumn, true) | (:spring, false) => months(:september, :november)
    (:year, _) => months(:january, :december)
    (:dates, _) => @dates
  }
}

// The day to show in place of this one, so that it has to do with the wish.
pub fn Wish.day_in_season(self, latitude: Latitude, day: Day) -> Day {
  claim if @season == :dates or @covers(latitude, day) {
    result == day
  } else {
    @covers(latitude, result) and result == @date_range(latitude).first + 20
  }

  dates = @date_range(latitude)
  if @season == :dates or dates.has(day) { day } else { month_of(dates.first).day(21) }
}

fn months(first: Month, last: Month) -> DateRange {
  DateRange { first: first.first, last: last.last }
}

// No day falls between two seasons, where it could be dark without any wish noticing.
pub proof fn each_day_is_in_one_season(wish: Wish, latitude: Latitude, day: Day) {
  claim [Season.winter, :spring, :summer, :autumn].count(
    season => Wish { ..wish, season }.date_range(latitude).has(day)
  ) == 1
}

test "winter is December to February in the north, and June to August in the south" {
  wish = Wish {
    minutes: 60,
    hours: all_day,
    season: :winter,
    dates: DateRange { first: 3, last: 4 },
  }

  expect wish.date_range(51.5) == DateRange { first: 335, last: 59 }
  expect wish.date_range(-33.9) == DateRange { first: 152, last: 243 }
  expect Wish { ..wish, season: :spring }.date_range(51.5) == DateRange { first: 60, last: 151 }
  expect Wish { ..wish, season: :spring }.date_range(-33.9) == DateRange { first: 244, last: 334 }
  expect Wish { ..wish, season: :summer }.date_range(51.5) == wish.date_range(-33.9)
  expect Wish { ..wish, season: :autumn }.date_range(-33.9) == DateRange { first: 60, last: 151 }
  expect Wish { ..wish, season: :year }.date_range(-33.9).days().size == 366
  expect Wish { ..wish, season: :dates }.date_range(-33.9) == wish.dates
}

test "autumn is September to November in the north, which includes the equator" {
  wish = Wish {
    minutes: 60,
    hours: all_day,
    season: :autumn,
    dates: DateRange { first: 3, last: 4 },
  }

  expect wish.date_range(each(90.0, 0.1, 0.0, -0.0)) == DateRange { first: 244, last: 334 }
  expect wish.date_range(each(-0.1, -90.0)) == DateRange { first: 60, last: 151 }
}
