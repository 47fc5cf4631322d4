// The words that the page should have for the model's figures. This is a second version of
// words.stet and the views' sentences on purpose, so it mustn't call them.
import ../rules/calendar { Day }
import ../rules/model { modeled_day }
import ../rules/outlook { Light }
import ../rules/reckoning {
  Fare, date_in_2028, daylight_minutes, in_wished_hours, season_days, stretches, sunny_minutes,
}
import ../rules/study { Study }
import ../rules/wish { Hours, Wish }

pub const month_names: List<Text> = [
  "January", "February", "March", "April", "May", "June", "July", "August", "September", "October",
  "November", "December",
]

pub fn date(day: Day) -> Text {
  "{date_in_2028(day).day} {month_names[Int(date_in_2028(day).month) - 1]}"
}

pub fn duration(minutes: Int) -> Text {
  if minutes < 60 { return "{minutes} min" }
  "{minutes / 60} h {minutes % 60} min".replace(" 0 min", "")
}

pub fn whole_hours(minutes: Int) -> Text {
  "{(F64(minutes) / 60.0).round().to_int_clamped().with_commas()} h"
}

pub fn clock(time: Int) -> Text { "{(time / 60).zero_pad(2)}:{(time % 60).zero_pad(2)}" }

// Something that can take the sun, with its name on the page and its color's.
pub data Shade { light: Light, name: Text, tone: Text }

pub fn shades(study: Study) -> List<Shade> {
  var all: List<Shade> = [
    Shade { light: :blocked(:wall), name: "Own wall", tone: "wall" },
    Shade { light: :blocked(:balcony), name: "Balcony overhang", tone: "balcony" },
  ]
  for i, building in study.site.buildings {
    name = if building.name == "" { "Building {i + 1}" } else { building.name }
    all.push(Shade { light: :blocked(:building(i)), name, tone: "building-{i}" })
  }

  all
}

pub fn floor_shown(study: Study) -> Text {
  "floor {study.floor}{if study.site.windows.size > 1 { ", at any window" } else { "" }}"
}

pub fn entered_hours(wish: Wish) -> List<Hours> {
  if wish.second_hours is some(second) { [wish.hours, second] } else { [wish.hours] }
}

pub fn is_whole_day(wish: Wish) -> Bool { in_wished_hours(wish, List.filled(1440, 0)).size == 1440 }

pub fn headline(fares: [Fare]) -> Text {
  match fares.find_where(it => it.days_short == 0) {
    none => "No floor meets the wish"
    some(0) => "Every floor meets the wish"
    some(i) => "Floor {i + 1} is the lowest that meets the wish"
  }
}

pub fn wish_sentence(study: Study) -> Text {
  days = season_days(study)
  spans = entered_hours(study.wish).map(it => "between {clock(it.from)} and {clock(it.to)}")
  times = if spans.size == 2 {
    " in all, {spans.sorted().join(" and ")}"
  } else if is_whole_day(study.wish) {
    ""
  } else {
    " {spans[0]}"
  }

  dates = match days.size {
    1 => date(days[0])
    366 => "every day of the year"
    else => "every day from {date(days[0])} to {date(days[days.size - 1])}"
  }

  "At least {duration(study.wish.minutes)} of direct sun{times}, on {dates}."
}

fn wished_sun(study: Study, minutes: Int) -> Text {
  duration(minutes) + (if is_whole_day(study.wish) { "" } else { " in those hours" })
}

pub fn this_floor(study: Study, it: Fare) -> Text {
  days = season_days(study).size.with_noun("day", "days")
  outcome = if it.days_short == 0 { "meets it" } else { "falls short on {it.days_short} of {days}" }
  "Floor {study.floor} {outcome}. Its darkest day is {date(it.darkest_day)}, with {wished_sun(study, it.least)}."
}

pub fn clearance(study: Study, fares: [Fare]) -> Text {
  (who, loss) = match fares.find_where(it => it.is_clear) {
    none => ("No floor clears the neighbors.", "They take some of this sun even from the top.")
    some(i) if not fares[i..].all(it => it.is_clear) => (
      "Floor {i + 1} clears the neighbors, but the top floor doesn’t.",
      "With no overhang to hide them, they take some of its sun.",
    )
    some(0) => ("Every floor clears the neighbors.", "They take none of this sun.")
    some(i) => ("Floor {i + 1} clears the neighbors.", "From there up, they take none of this sun.")
  }

  if fares.any(it => it.days_short == 0) { return "{who} {loss}" }
  best = wished_sun(study, fares.map(it => it.least).max() else 0)
  "{who} The most that any floor gets every day is {best}."
}

// Obstacles that take as much are in the order of `shades`.
pub fn cause(study: Study, top: Fare) -> Text {
  (floor, wish) = (study.site.floors, study.wish)
  lights = in_wished_hours(wish, modeled_day(study.site, floor, top.darkest_day))
  var said = "The darkest day on floor {floor}, the top, is {date(top.darkest_day)}."
  if daylight_minutes(lights) < wish.minutes {
    hours = if is_whole_day(wish) { "" } else { " in those hours" }
    said.add(" It has {duration(daylight_minutes(lights))} of daylight{hours},")
    said.add(" less than the {duration(wish.minutes)} that’s wished for.")
  }

  losses = shades(study)
    .map(it => (it.name, lights.count(light => light == it.light)))
    .filter(it => it.1 > 0)
    .sorted_by(it => -it.1)
    .map(((name, minutes)) => "{name} takes {duration(minutes)}")
  if losses.is_empty() { return said }
  "{said}{if is_whole_day(wish) { "" } else { " In those hours," }} {losses.join(", ")}."
}

pub fn table_row(name: Str, lights: [Light], lowest: Int?) -> List<Text> {
  periods = stretches(lights, :sunny).map(((from, to)) => "{clock(from)}–{clock(to)}").join(", ")
  [
    name,
    if periods == "" { "None" } else { periods },
    duration(sunny_minutes(lights)),
    if lowest is some(floor) { "Floor {floor}" } else { "No floor" },
  ]
}
