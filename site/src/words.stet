// How the page writes times, dates, directions and names.
import ./names
import ./rules/block { Block }
import ./rules/calendar { DateRange, Day, date_of, days_in_year, month_of }
import ./rules/compass { Bearing }
import ./rules/outlook { Light, Obstacle }
import ./rules/wish { Hours, Wish, all_day }

pub fn clock(time: Int) -> Text { "{(time / 60).zero_pad(2)}:{(time % 60).zero_pad(2)}" }

pub fn duration(minutes: Int) -> Text {
  match (minutes / 60, minutes % 60) {
    (0, rest) => "{rest} min"
    (hours, 0) => "{hours} h"
    (hours, rest) => "{hours} h {rest} min"
  }
}

pub fn whole_hours(minutes: Int) -> Text { "{((minutes + 30) / 60).with_commas()} h" }

pub fn date(day: Day) -> Text { "{date_of(day)} {month_of(day).label}" }
pub fn short_date(day: Day) -> Text { "{date_of(day)} {month_of(day).label.first_bytes(3)}" }

pub fn wish_sentence(wish: Wish, dates: DateRange) -> Text {
  hours = match wish.hours_in_order() {
    [earlier, later] => " in all, {between(earlier)} and {between(later)}"
    else => if wish.hours == all_day { "" } else { " {between(wish.hours)}" }
  }

  days = if dates.first == dates.last {
    "on {date(dates.first)}"
  } else if dates.days().size == days_in_year {
    "on every day of the year"
  } else {
    "on every day from {date(dates.first)} to {date(dates.last)}"
  }

  "At least {duration(wish.minutes)} of direct sun{hours}, {days}."
}

fn between(hours: Hours) -> Text { "between {clock(hours.from)} and {clock(hours.to)}" }

const points: List<Text> = [
  "N", "NNE", "NE", "ENE", "E", "ESE", "SE", "SSE", "S", "SSW", "SW", "WSW", "W", "WNW", "NW",
  "NNW",
]

pub fn compass_point(bearing: Bearing) -> Text { points[(bearing * 16 + 180) / 360 % 16] }

// The neighbors have numbers, so the windows have letters.
pub fn window_letter(index: Int) -> Text { "ABCD"[index..index + 1] }

pub fn obstacle_name(neighbors: [Text], obstacle: Obstacle) -> Text {
  match obstacle {
    :wall => names.wall
    :balcony => names.overhang
    :building(index) => neighbors[index]
  }
}

pub fn light_now(neighbors: [Text], light: Light) -> Text {
  match light {
    :night => "The sun is down"
    :sunny => "Sun on the window"
    :blocked(:wall) => "Behind the window’s own wall"
    :blocked(:balcony) => "Behind the balcony overhang"
    :blocked(:building(index)) => "Behind {neighbors[index]}"
  }
}

// `blocks` are the neighbors as this window sees them.
pub fn place_warning(window: Str, neighbors: [Text], blocks: [Block]) -> Text? {
  around = List.filled_by(blocks.size, i => i).filter(i => blocks[i].is_around_window)
  if around.is_empty() { return none }
  "{window} is within {around.map(i => neighbors[i]).join(" and ")}, so it has no sun until it’s above the roof."
}

// The style sheet gives each of these a color, through `data-tone`.
pub fn tone(light: Light) -> Text {
  match light {
    :night => "night"
    :sunny => "sunny"
    :blocked(:wall) => "wall"
    :blocked(:balcony) => "balcony"
    :blocked(:building(index)) => "building-{index}"
  }
}

expect clock(65) == "01:05" and clock(1440) == "24:00"
expect date(59) == "29 February" and short_date(365) == "31 Dec"
expect compass_point(11) == "N" and compass_point(12) == "NNE" and compass_point(349) == "N"
expect duration(0) == "0 min" and duration(120) == "2 h" and duration(61) == "1 h 1 min"
