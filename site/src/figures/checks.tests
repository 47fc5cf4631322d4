// Compares each part of the page with what the model gives for a study.
import test_tabs { BrowserTab, css }
import ../drawing/map
import ../drawing/shapes { number }
import ../drawing/towers
import ../rules/calendar { Day }
import ../rules/model { modeled_day, modeled_window }
import ../rules/outlook { Light, Outlook }
import ../rules/reckoning {
  Fare, date_in_2028, daylight_minutes, days_in_month, fare, lowest_alone, season_days, stretches,
  sunny_minutes,
}
import ../rules/samples { first_view }
import ../rules/study { Study }
import ../views/steps { compared, outline }
import ./wording {
  Shade, cause, clearance, clock, date, duration, entered_hours, floor_shown, headline,
  is_whole_day, month_names, shades, table_row, this_floor, whole_hours, wish_sentence,
}

// Returns the floor that's recommended.
pub fn expect_advice(tab: BrowserTab, study: Study) -> Int? {
  fares = List.filled_by(study.site.floors, i => fare(study, i + 1))
  expect tab.texts(css(".verdict h2")) == [headline(fares)]
  expect tab.texts(css("#wish")) == [wish_sentence(study)]
  expect tab.texts(css("#this-floor")) == [this_floor(study, fares[study.floor - 1])]
  expect tab.texts(css("#clearance")) == [clearance(study, fares)]
  expect tab.texts(css("#cause"))
    == if fares.any(it => it.days_short == 0) { [] } else { [cause(study, fares[fares.size - 1])] }
  expect_bars(tab, study, fares)
  fares.find_where(it => it.days_short == 0).map(i => i + 1)
}

// The bars are measured against the wish's dashed line.
fn expect_bars(tab: BrowserTab, study: Study, fares: [Fare]) {
  wished = (tab.attribute(css(".wished"), "d") else "").cut(',').0
  minute = number(wished.strip_prefix("M")) / F64(study.wish.minutes)
  for i, it in fares {
    bar = css(".floors rect:nth-of-type({i + 1})")
    expect (number(tab.attribute(bar, "width")) / minute).is_near(F64(it.least), 0.1)
    expect tab.attribute(bar, "class") == if it.days_short == 0 { "enough" } else { "short" }
  }
}

fn expect_year(tab: BrowserTab, study: Study) {
  year = List.filled_by(366, day => modeled_day(study.site, study.floor, day))
  expect tab.texts(css("#year header > *")) == [
    "{whole_hours(year.sum(day => sunny_minutes(day)))} of sun a year on {floor_shown(study)}",
    "Out of {whole_hours(year.sum(day => daylight_minutes(day)))} of daylight. Press a chart to choose a day.",
  ]
  expect_chart(tab, study, year)
  expect_graph(tab, ".sunlight", year.map(day => sunny_minutes(day)))
  expect_graph(tab, ".daylight", year.map(day => daylight_minutes(day)))
  expect tab.texts(css("#months h2")) == ["Direct sun on {floor_shown(study)}, month by month"]
  for month in 1..=12 {
    expect_month(tab, study, month, days_in_month(month).map(day => year[day]))
  }
}

fn expect_chart(tab: BrowserTab, study: Study, year: [List<Light>]) {
  // The chart leaves out the hours that are always dark, and has to show all the others.
  height = number((tab.attribute(css(".shading"), "viewBox") else "").cut_last(' ').1)
  shift = tab.attribute(css(".shading > g"), "transform") else ""
  top = -number(shift.cut(' ').1?.strip_suffix(")"))

  for it in shades(study) + [Shade { light: :sunny, name: "Direct sun", tone: "sunny" }] {
    var expected = ""
    for day, lights in year {
      for (from, to) in stretches(lights, it.light) {
        expected.add("M{day},{from}h1V{to}h-1Z")
        expect top <= F64(from) and F64(to) <= top + height
      }
    }

    expect outline(tab, ".region[data-tone={it.tone}]") == expected
    expect tab.texts(css(".legend [data-tone={it.tone}]"))
      == if expected == "" { [] } else { [it.name] }
  }

  // Each span of hours has a box on the season's first day, as far as the chart goes.
  first_box = ".wished-hours[x='{season_days(study)[0]}']"
  expect tab.count(css(first_box)) == entered_hours(study.wish).size
  for it in entered_hours(study.wish) {
    (from, to) = (max(F64(it.from), top), min(F64(it.to), top + height))
    expect tab.count(css("{first_box}[y='{from}'][height='{to - from}']")) == 1
  }

  expect (tab.count(css(".wished-amount")) > 0) == is_whole_day(study.wish)
}

// A graph begins at its baseline, and then has a step for each day.
fn expect_graph(tab: BrowserTab, selector: Str, minutes: [Int]) {
  steps = outline(tab, selector).split('V').list()
  baseline = number(steps[0].strip_prefix("M0,"))
  expect minutes.all(it => F64(it) <= baseline)
  expect steps[1..steps.size - 1].map(step => baseline - number(step.strip_suffix("h1")))
    == minutes.map(it => F64(it))
}

fn expect_month(tab: BrowserTab, study: Study, month: Int, days: [List<Light>]) {
  sun = days.map(day => sunny_minutes(day))
  row = tab.texts(css("#months tbody tr:nth-child({month}) > *"))
  expect row[..5] == [
    month_names[month - 1],
    duration((F64(sun.sum()) / F64(sun.size)).round().to_int_clamped()),
    duration(sun.min() else 0),
    duration(sun.max() else 0),
    whole_hours(sun.sum()),
  ]

  // If two obstacles take as much, either may be named.
  losses =
    shades(study).map(it => (it.name, days.sum(day => day.count(light => light == it.light))))
  most = losses.map(it => it.1).max() else 0
  expect if most == 0 { row[5] == "Nothing" } else { losses.has((row[5], most)) }
}

fn expect_day(tab: BrowserTab, study: Study, day: Day) {
  tab.type("Date, month", month_names[Int(date_in_2028(day).month) - 1])
  tab.type("Date, day", "{date_in_2028(day).day}")
  lights = modeled_day(study.site, study.floor, day)
  expect tab.texts(css("#day h2")) == ["{duration(sunny_minutes(lights))} of sun on {date(day)}"]
  expect tab.texts(css(".periods li")) == stretches(lights, :sunny)
    .map(((from, to)) => "{clock(from)}–{clock(to)} {duration(to - from)}")

  sunrise = lights.find_where(light => light != :night) else {
    expect tab.is_visible("The sun doesn’t rise on this day, at this latitude.")
    return
  }

  sunset = 1 + (lights.find_last_where(light => light != :night) else sunrise)
  expect tab.texts(css("#day h3"))[0] == "Sunny periods on {floor_shown(study)}"
  expect tab.texts(css("#daylight"))
    == ["{duration(daylight_minutes(lights))} of daylight, {clock(sunrise)}–{clock(sunset)}"]

  var shares: List<Text> = ["Direct sun {duration(sunny_minutes(lights))}"]
  for it in shades(study) {
    minutes = lights.count(light => light == it.light)
    if minutes > 0 { shares.push("{it.name} {duration(minutes)}") }
  }

  expect tab.texts(css(".shares li")).sorted() == shares.sorted()
}

fn expect_walls(tab: BrowserTab, outlook: Outlook, eye: F64) {
  for i, wall in towers.walls(outlook, eye) {
    group = ".neighbor:nth-of-type({i + 1})[data-tone=building-{wall.index}]"
    expect outline(tab, "{group} > .{if wall.is_roof { "roof" } else { "face" }}") == wall.outline
  }
}

// The shapes themselves are tested in drawing/. This checks that they're drawn for this floor.
fn expect_viewpoint(tab: BrowserTab, study: Study) {
  (outlook, eye) = (first_view(study.site), study.site.floor_height * F64(study.floor - 1) + 1.2)
  expect tab.has_text(css(".fields .hint"), "this window is {eye.to_fixed(1)} m up.")
  has_open_sky = study.floor == study.site.floors and not study.site.has_top_overhang
  expect tab.has_text(css(".fields .hint"), "It has open sky.") == has_open_sky
  expect (tab.count(css(".overhang")) == 0)
    == (has_open_sky or study.site.windows[0].balcony.depth == 0.0)
  expect_walls(tab, outlook, eye)

  // The page opens at 12:30, on 21 December unless that's outside a named season.
  days = season_days(study)
  day = if study.wish.season == :dates or days.has(355) { 355 } else { days[20] }
  frame = map.Frame.around(outlook.blocks, study.site.windows)
  ray = outlook.ray_at(day, 750)
  pieces = outlook.blocks.flat_map(block => map.shadow(block, ray, eye))
  expect outline(tab, ".shadows") == pieces.map(piece => frame.outline(piece)).join("")
}

// The table, and then each window's strip and skyline, on the day that's shown.
fn expect_windows(tab: BrowserTab, study: Study, day: Day, lowest: Int?) {
  (site, floor) = (study.site, study.floor)
  if site.windows.size == 1 { return }
  rows = site.windows.map(it => {
    table_row(
      it.name,
      modeled_window(site, it, floor, day),
      lowest_alone(study, it).map(n => Int(n)),
    )
  })

  expect compared(tab)
    == rows + [table_row("Whole apartment", modeled_day(site, floor, day), lowest)]
  for window in site.windows {
    tab.click("View from {window.name}")
    expect_walls(tab, Outlook(site, window), site.floor_height * F64(floor - 1) + 1.2)
    lights = modeled_window(site, window, floor, day)
    for it in shades(study) + [Shade { light: :sunny, name: "Direct sun", tone: "sunny" }] {
      expected = stretches(lights, it.light)
      expect tab.count(css(".strip [data-tone={it.tone}]")) == expected.size
      for (from, to) in expected {
        expect tab.attribute(css(".strip [data-tone={it.tone}][x='{from}']"), "width")
          == "{to - from}"
      }
    }
  }
}

pub fn expect_figures(tab: BrowserTab, study: Study) {
  expect_viewpoint(tab, study)
  lowest = expect_advice(tab, study)
  expect_year(tab, study)
  for day in [0, 59, 172, 280, 365] { expect_day(tab, study, day) }
  expect_windows(tab, study, 365, lowest)
}
