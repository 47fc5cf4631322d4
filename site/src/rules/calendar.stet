// Days of the year, and times of day. The year has 366 days, so that a promise about every day of
// the winter covers 29 February too.

pub const days_in_year = 366
pub const minutes_in_day = 1440
pub const noon = 720

// Day 0 is 1 January.
pub type Day = Int where 0 <= it < days_in_year

// Minute 0 begins at solar midnight.
pub type Minute = Int where 0 <= it < minutes_in_day

// A boundary between minutes, from 00:00 to 24:00.
pub type Time = Int where 0 <= it <= minutes_in_day

pub table Month | label: Str  | first: Day | last: Day {
  january       | "January"   | 0          | 30
  february      | "February"  | 31         | 59
  march         | "March"     | 60         | 90
  april         | "April"     | 91         | 120
  may           | "May"       | 121        | 151
  june          | "June"      | 152        | 181
  july          | "July"      | 182        | 212
  august        | "August"    | 213        | 243
  september     | "September" | 244        | 273
  october       | "October"   | 274        | 304
  november      | "November"  | 305        | 334
  december      | "December"  | 335        | 365
}

pub fn Month.length(self) -> Int {
  claim result == match self {
    :february => 29
    :april | :june | :september | :november => 30
    else => 31
  }

  @last - @first + 1
}

// A date that's past the end of the month, such as 31 April, becomes the month's last day.
pub fn Month.day(self, date: Int) -> Day { (@first + date - 1).clamp(@first, @last) }

pub fn month_of(day: Day) -> Month {
  // Each day is in just one month.
  claim every month: Month { (result == month) == (month.first <= day <= month.last) }

  Month.all.first_where(month => day <= month.last) else panic("December ends the year")
}

pub fn date_of(day: Day) -> Int { day - month_of(day).first + 1 }

// A run of days that includes both of its ends. It passes New Year if `last` is before `first`.
pub data DateRange { first: Day, last: Day }

pub fn DateRange.has(self, day: Int) -> Bool {
  // Counting on from the first day, this one comes no later than the last.
  claim if 0 <= day < days_in_year {
    result == ((day - @first).floor_mod(days_in_year) <= (@last - @first).floor_mod(days_in_year))
  }

  if @first <= @last { @first <= day <= @last } else { day >= @first or day <= @last }
}

pub fn DateRange.days(self) -> List<Day> {
  claim every day: Day { result.has(day) == @has(day) }
  claim result == range_list(0, days_in_year).filter(day => @has(day))
  claim result.size == (@last - @first).floor_mod(days_in_year) + 1
  claim not result.is_empty()
  claim every later in 0..result.size {
    every earlier in 0..later { result[earlier] < result[later] }
  }

  var days = List<Day>()
  for day in 0..days_in_year {
    invariant days.size
      == if @first <= @last {
        max(min(day, @last + 1) - @first, 0)
      } else {
        min(day, @last + 1) + max(day - @first, 0)
      }

    if @has(day) { days.push(day) }
  }

  days
}
