// A whole year at one window.
import ./calendar { days_in_year }
import ./daylight { Daylight }
import ./outlook { Outlook }
import ./site { Floor }

pub data Year { days: List<Daylight> } where days.size == days_in_year

pub fn Year.new(outlook: Outlook, floor: Floor) -> Year {
  Year { days: List.filled_by(days_in_year, day => Daylight(outlook, floor, day)) }
}

pub fn Year.sunny(self) -> Int { @days.sum(day => day.sunny) }
pub fn Year.daylight(self) -> Int { @days.sum(day => day.total) }
