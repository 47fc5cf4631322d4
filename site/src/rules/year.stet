// A whole year at one window.
import ./calendar { Month, days_in_year }
import ./daylight { Daylight }
import ./outlook { Obstacle, Outlook }
import ./site { Floor }

pub data Year { days: List<Daylight> } where days.size == days_in_year

pub fn Year.new(outlook: Outlook, floor: Floor) -> Year {
  Year { days: List.filled_by(days_in_year, day => Daylight(outlook, floor, day)) }
}

pub fn Year.sunny(self) -> Int { @days.sum(day => day.sunny) }
pub fn Year.daylight(self) -> Int { @days.sum(day => day.total) }

// All of these are in minutes. `main_obstacle` is the one that takes the most sun.
pub data MonthSummary {
  month: Month,
  total: Int,
  average: Int,
  least: Int,
  most: Int,
  main_obstacle: Obstacle?,
}

pub fn Year.summary(self, month: Month) -> MonthSummary {
  days = @days[month.first..month.last + 1]
  var lost = Map<Obstacle, Int>()
  for day in days {
    for obstacle, minutes in day.blocked { lost.get_or_insert(obstacle, 0) += minutes }
  }

  sunny = days.map(day => day.sunny).sorted()
  MonthSummary {
    month,
    total: sunny.sum(),
    average: (sunny.sum() + days.size / 2) / days.size,
    least: sunny[0],
    most: sunny[days.size - 1],
    main_obstacle: lost.keys().max_by(obstacle => lost[obstacle]),
  }
}
