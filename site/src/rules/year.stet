// A whole year in one apartment.
import ./apartment { Apartment }
import ./calendar { Day, Month, days_in_year }
import ./daylight { Daylight }
import ./outlook { Obstacle }
import ./site { Floor }

pub data Year { days: List<Daylight> } where days.size == days_in_year

pub fn Year.new(apartment: Apartment, floor: Floor) -> Year {
  // Each day is that date's, on this floor.
  claim every day: Day { identical(result.days[day], Daylight(apartment, floor, day)) }

  Year { days: List.filled_by(days_in_year, day => Daylight(apartment, floor, day)) }
}

spec fn Year.days_of(self, month: Month) -> [Daylight] {
  @days[month.first..month.first + month.length()]
}

pub fn Year.sunny(self) -> Int {
  // The months add up to the year.
  claim result == Month.all.sum(month => @days_of(month).sum(day => day.sunny))

  proof first_months_add_up(self, 12)
  @days.sum(day => day.sunny)
}

proof fn first_months_add_up(year: Year, count: Int) {
  require 1 <= count <= 12
  claim Month.all[..count].sum(month => year.days_of(month).sum(day => day.sunny))
    == year.days[..Month.all[count - 1].last + 1].sum(day => day.sunny)

  if count > 1 { first_months_add_up(year, count - 1) }
}

pub fn Year.daylight(self) -> Int {
  claim result == @days.sum(day => day.sunny + day.blocked.values().sum())

  @days.sum(day => day.total)
}

// All of these are in minutes. `main_obstacle` is the one that takes the most sun.
pub data MonthSummary {
  month: Month,
  total: Int,
  average: Int,
  least: Int,
  most: Int,
  main_obstacle: Obstacle?,
}

pub fn Year.summary(self, month: Month) -> MonthSummary {
  spec own_days = @days_of(month)
  claim result.month == month
  claim result.total == own_days.sum(day => day.sunny)

  // The average is to the nearest minute.
  claim 2 * (result.average * month.length() - result.total).abs() <= month.length()

  claim every day in own_days { result.least <= day.sunny <= result.most }
  claim own_days.any(day => day.sunny == result.least)
  claim own_days.any(day => day.sunny == result.most)

  claim if result.main_obstacle is some(main) {
    lost_to(own_days, main) > 0
      and every other: Obstacle { lost_to(own_days, other) <= lost_to(own_days, main) }
  } else {
    every obstacle: Obstacle { lost_to(own_days, obstacle) == 0 }
  }

  days = @days[month.first..month.last + 1]
  lost = losses(days)
  sunny = days.map(day => day.sunny).sorted()
  MonthSummary {
    month,
    total: sunny.sum(),
    average: (sunny.sum() + days.size / 2) / days.size,
    least: sunny[0],
    most: sunny[days.size - 1],
    main_obstacle: lost.keys().max_by(obstacle => lost[obstacle]),
  }
}

spec fn lost_to(days: [Daylight], obstacle: Obstacle) -> Int {
  days.sum(day => day.blocked.get(obstacle) else 0)
}

// The minutes that each obstacle takes, over all of these days.
fn losses(days: [Daylight]) -> Map<Obstacle, Int> {
  claim every obstacle: Obstacle { (result.get(obstacle) else 0) == lost_to(days, obstacle) }
  claim every _, minutes in result { minutes > 0 }

  var lost = Map<Obstacle, Int>()
  for at, day in days {
    invariant every it: Obstacle { (lost.get(it) else 0) == lost_to(days[..at], it) }
    invariant every _, minutes in lost { minutes > 0 }

    for obstacle, minutes in day.blocked {
      invariant every it: Obstacle {
        (lost.get(it) else 0)
          == lost_to(days[..at], it) + (if _rest.has(it) { 0 } else { day.blocked.get(it) else 0 })
      }

      invariant every _, total in lost { total > 0 }

      lost.get_or_insert(obstacle, 0) += minutes
    }
  }

  lost
}
