import time

test "every day has the date that it has in a leap year" {
  new_year = time.Date.parse("2028-01-01") else panic("that's a date")
  for day in 0..days_in_year {
    date = new_year.plus_days(day) else panic("that's a date")
    expect (Int(month_of(day)) + 1, date_of(day)) == (Int(date.month), Int(date.day))
    expect month_of(day).day(date_of(day)) == day
  }
}

expect Month.april.day(31) == Month.april.last

test "a range of dates includes both of its ends, and may pass New Year" {
  expect DateRange { first: 10, last: 12 }.days() == [10, 11, 12]
  expect DateRange { first: 364, last: 1 }.days() == [0, 1, 364, 365]
  expect DateRange { first: 59, last: 59 }.days() == [59]
  expect DateRange { first: 60, last: 59 }.days().size == 366
}
