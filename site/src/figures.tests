// Reads the page's figures back on sites other than the example, and compares them with the
// model's.
import json
import test_tabs { BrowserTab, css, open_blank_tab }
import ./drawing/shapes { number }
import ./rules/calendar { Day }
import ./rules/reckoning { Fare, close_study, date_in_2028, fare, season_days }
import ./rules/study { Study }

with test_tabs

const month_names: List<Text> = [
  "January", "February", "March", "April", "May", "June", "July", "August", "September", "October",
  "November", "December",
]

fn date(day: Day) -> Text {
  "{date_in_2028(day).day} {month_names[Int(date_in_2028(day).month) - 1]}"
}

fn duration(minutes: Int) -> Text {
  if minutes < 60 { return "{minutes} min" }
  "{minutes / 60} h {minutes % 60} min".replace(" 0 min", "")
}

fn open_study(study: Study) -> BrowserTab {
  tab = open_blank_tab()
  tab.store(:local, "study", json.encode(study))
  tab.visit("/")
  tab
}

fn expect_advice(tab: BrowserTab, study: Study) {
  fares = List.filled_by(study.site.floors, i => fare(study, i + 1))
  headline = match fares.find_where(it => it.days_short == 0) {
    none => "No floor meets the wish"
    some(0) => "Every floor meets the wish"
    some(i) => "Floor {i + 1} is the lowest that meets the wish"
  }

  expect tab.texts(css(".verdict h2")) == [headline]
  expect tab.texts(css("#this-floor")) == [this_floor(study, fares[study.floor - 1])]
  expect tab.texts(css("#clearance")) == [clearance(fares)]
  expect_bars(tab, study, fares)
}

fn this_floor(study: Study, it: Fare) -> Text {
  days = season_days(study).size.with_noun("day", "days")
  outcome = if it.days_short == 0 { "meets it" } else { "falls short on {it.days_short} of {days}" }
  hours = if study.wish.hours.to - study.wish.hours.from < 1440 { " in those hours" } else { "" }
  "Floor {study.floor} {outcome}. Its darkest day is {date(it.darkest_day)}, with {duration(it.least)}{hours}."
}

fn clearance(fares: [Fare]) -> Text {
  (who, loss) = match fares.find_where(it => it.is_clear) {
    none => ("No floor", "They take some of this sun even from the top.")
    some(0) => ("Every floor", "They take none of this sun.")
    some(i) => ("Floor {i + 1}", "From there up, they take none of this sun.")
  }

  if fares.any(it => it.days_short == 0) { return "{who} clears the neighbors. {loss}" }
  best = duration(fares.map(it => it.least).max() else 0)
  "{who} clears the neighbors. The most that any floor gets every day is {best}."
}

// The bars are measured against the wish's dashed line.
fn expect_bars(tab: BrowserTab, study: Study, fares: [Fare]) {
  wished = (tab.attribute(css(".wished"), "d") else "").cut(',').0
  minute = number(wished.strip_prefix("M")) / F64(study.wish.minutes)
  for i, it in fares {
    bar = css(".floors rect:nth-of-type({i + 1})")
    expect (number(tab.attribute(bar, "width")) / minute).is_near(F64(it.least), 0.1)
    expect tab.attribute(bar, "class") == if it.days_short == 0 { "enough" } else { "short" }
  }
}

test "the answer for a generated study is the model's" {
  set_time_limit(120s)
  study = close_study(u32(each(0..12)))
  expect_advice(open_study(study), study)
}
