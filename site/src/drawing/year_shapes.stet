// The shapes of the year's charts. One unit across is a day, and one unit down is a minute.
import ../rules/calendar { DateRange, days_in_year }
import ../rules/outlook { Light }
import ../rules/year { Year }

pub data Region { light: Light, outline: Text }

// One outline for each kind of daylight, made of a thin rectangle for each period.
pub fn regions(year: Year) -> List<Region> {
  var outlines = Map<Light, Text>()
  for day, daylight in year.days {
    for period in daylight.periods {
      if period.light == :night { continue }
      outlines.get_or_insert(period.light, "").add("M{day},{period.from}h1V{period.to}h-1Z")
    }
  }

  outlines
    .map((light, outline) => Region { light, outline })
    .sorted_by(it => legend_order(it.light))
}

fn legend_order(light: Light) -> Int {
  match light {
    :sunny => -1
    :blocked(:building(index)) => index
    :blocked(:balcony) => 100
    :blocked(:wall) | :night => 101
  }
}

// How much of each end of the day is always dark, in whole hours, and so can be left off the chart.
pub fn dark_margin(year: Year) -> Int {
  earliest = year.days.filter_map(day => day.sunrise_and_sunset()?.0).min() else 0
  max(earliest - 15, 0) / 60 * 60
}

// The area under a graph that has a value for each day, and whose zero is at `baseline`.
pub fn area(minutes: [Int], baseline: Int) -> Text {
  var text = "M0,{baseline}"
  for value in minutes { text.add("V{baseline - value}h1") }
  text + "V{baseline}Z"
}

// A range that passes New Year is drawn in two pieces.
pub fn pieces(dates: DateRange) -> List<DateRange> {
  if dates.first <= dates.last { return [dates] }
  [
    DateRange { first: 0, last: dates.last },
    DateRange { first: dates.first, last: days_in_year - 1 },
  ]
}

expect area([3, 5], 10) == "M0,10V7h1V5h1V10Z"
