// Reads the page's figures back on sites other than the example, and compares them with the
// model's.
import json
import test_tabs { BrowserTab, css, open_tab, role }
import ./drawing/map
import ./drawing/shapes { number }
import ./drawing/towers
import ./rules/calendar { Day, Span }
import ./rules/model { modeled_day, modeled_window, with_open_top }
import ./rules/outlook { Light, Outlook }
import ./rules/reckoning {
  Fare, close_study, corner_study, lowest_alone, date_in_2028, daylight_minutes, days_in_month,
  fare, in_wished_hours, season_days, stretches, sunny_minutes, two_span_study,
}
import ./rules/samples { facing, first_view, one_window, spire_site }
import ./rules/site { Balcony, Building, Site, Window }
import ./rules/study { Study, example }
import ./rules/wish { Hours, Wish, all_day }
import ./views/steps { compared, enter, open_study, outline }

with test_tabs

const month_names: List<Text> = [
  "January", "February", "March", "April", "May", "June", "July", "August", "September", "October",
  "November", "December",
]

fn date(day: Day) -> Text {
  "{date_in_2028(day).day} {month_names[Int(date_in_2028(day).month) - 1]}"
}

fn duration(minutes: Int) -> Text {
  if minutes < 60 { return "{minutes} min" }
  "{minutes / 60} h {minutes % 60} min".replace(" 0 min", "")
}

fn whole_hours(minutes: Int) -> Text {
  "{(F64(minutes) / 60.0).round().to_int_clamped().with_commas()} h"
}

fn clock(time: Int) -> Text { "{(time / 60).zero_pad(2)}:{(time % 60).zero_pad(2)}" }

// Something that can take the sun, with its name on the page and its color's.
data Shade { light: Light, name: Text, tone: Text }

fn shades(study: Study) -> List<Shade> {
  var all: List<Shade> = [
    Shade { light: :blocked(:wall), name: "Own wall", tone: "wall" },
    Shade { light: :blocked(:balcony), name: "Balcony overhang", tone: "balcony" },
  ]
  for i, building in study.site.buildings {
    name = if building.name == "" { "Building {i + 1}" } else { building.name }
    all.push(Shade { light: :blocked(:building(i)), name, tone: "building-{i}" })
  }

  all
}

fn floor_shown(study: Study) -> Text {
  "floor {study.floor}{if study.site.windows.size > 1 { ", at any window" } else { "" }}"
}

// Returns the floor that's recommended.
fn expect_advice(tab: BrowserTab, study: Study) -> Int? {
  fares = List.filled_by(study.site.floors, i => fare(study, i + 1))
  headline = match fares.find_where(it => it.days_short == 0) {
    none => "No floor meets the wish"
    some(0) => "Every floor meets the wish"
    some(i) => "Floor {i + 1} is the lowest that meets the wish"
  }

  expect tab.texts(css(".verdict h2")) == [headline]
  expect tab.texts(css("#wish")) == [wish_sentence(study)]
  expect tab.texts(css("#this-floor")) == [this_floor(study, fares[study.floor - 1])]
  expect tab.texts(css("#clearance")) == [clearance(study, fares)]
  expect tab.texts(css("#cause"))
    == if fares.any(it => it.days_short == 0) { [] } else { [cause(study, fares[fares.size - 1])] }
  expect_bars(tab, study, fares)
  fares.find_where(it => it.days_short == 0).map(i => i + 1)
}

fn entered_hours(wish: Wish) -> List<Hours> {
  if wish.second_hours is some(second) { [wish.hours, second] } else { [wish.hours] }
}

fn is_whole_day(wish: Wish) -> Bool { in_wished_hours(wish, List.filled(1440, 0)).size == 1440 }

fn wish_sentence(study: Study) -> Text {
  days = season_days(study)
  spans = entered_hours(study.wish).map(it => "between {clock(it.from)} and {clock(it.to)}")
  times = if spans.size == 2 {
    " in all, {spans.sorted().join(" and ")}"
  } else if is_whole_day(study.wish) {
    ""
  } else {
    " {spans[0]}"
  }

  dates = match days.size {
    1 => date(days[0])
    366 => "every day of the year"
    else => "every day from {date(days[0])} to {date(days[days.size - 1])}"
  }

  "At least {duration(study.wish.minutes)} of direct sun{times}, on {dates}."
}

fn wished_sun(study: Study, minutes: Int) -> Text {
  duration(minutes) + (if is_whole_day(study.wish) { "" } else { " in those hours" })
}

fn this_floor(study: Study, it: Fare) -> Text {
  days = season_days(study).size.with_noun("day", "days")
  outcome = if it.days_short == 0 { "meets it" } else { "falls short on {it.days_short} of {days}" }
  "Floor {study.floor} {outcome}. Its darkest day is {date(it.darkest_day)}, with {wished_sun(study, it.least)}."
}

fn clearance(study: Study, fares: [Fare]) -> Text {
  (who, loss) = match fares.find_where(it => it.is_clear) {
    none => ("No floor clears the neighbors.", "They take some of this sun even from the top.")
    some(i) if not fares[i..].all(it => it.is_clear) => (
      "Floor {i + 1} clears the neighbors, but the top floor doesn’t.",
      "With no overhang to hide them, they take some of its sun.",
    )
    some(0) => ("Every floor clears the neighbors.", "They take none of this sun.")
    some(i) => ("Floor {i + 1} clears the neighbors.", "From there up, they take none of this sun.")
  }

  if fares.any(it => it.days_short == 0) { return "{who} {loss}" }
  best = wished_sun(study, fares.map(it => it.least).max() else 0)
  "{who} The most that any floor gets every day is {best}."
}

// Obstacles that take as much are in the order of `shades`.
fn cause(study: Study, top: Fare) -> Text {
  (floor, wish) = (study.site.floors, study.wish)
  lights = in_wished_hours(wish, modeled_day(study.site, floor, top.darkest_day))
  var said = "The darkest day on floor {floor}, the top, is {date(top.darkest_day)}."
  if daylight_minutes(lights) < wish.minutes {
    hours = if is_whole_day(wish) { "" } else { " in those hours" }
    said.add(" It has {duration(daylight_minutes(lights))} of daylight{hours},")
    said.add(" less than the {duration(wish.minutes)} that’s wished for.")
  }

  losses = shades(study)
    .map(it => (it.name, lights.count(light => light == it.light)))
    .filter(it => it.1 > 0)
    .sorted_by(it => -it.1)
    .map(((name, minutes)) => "{name} takes {duration(minutes)}")
  if losses.is_empty() { return said }
  "{said}{if is_whole_day(wish) { "" } else { " In those hours," }} {losses.join(", ")}."
}

// The bars are measured against the wish's dashed line.
fn expect_bars(tab: BrowserTab, study: Study, fares: [Fare]) {
  wished = (tab.attribute(css(".wished"), "d") else "").cut(',').0
  minute = number(wished.strip_prefix("M")) / F64(study.wish.minutes)
  for i, it in fares {
    bar = css(".floors rect:nth-of-type({i + 1})")
    expect (number(tab.attribute(bar, "width")) / minute).is_near(F64(it.least), 0.1)
    expect tab.attribute(bar, "class") == if it.days_short == 0 { "enough" } else { "short" }
  }
}

fn expect_year(tab: BrowserTab, study: Study) {
  year = List.filled_by(366, day => modeled_day(study.site, study.floor, day))
  expect tab.texts(css("#year header > *")) == [
    "{whole_hours(year.sum(day => sunny_minutes(day)))} of sun a year on {floor_shown(study)}",
    "Out of {whole_hours(year.sum(day => daylight_minutes(day)))} of daylight. Press a chart to choose a day.",
  ]
  expect_chart(tab, study, year)
  expect_graph(tab, ".sunlight", year.map(day => sunny_minutes(day)))
  expect_graph(tab, ".daylight", year.map(day => daylight_minutes(day)))
  expect tab.texts(css("#months h2")) == ["Direct sun on {floor_shown(study)}, month by month"]
  for month in 1..=12 {
    expect_month(tab, study, month, days_in_month(month).map(day => year[day]))
  }
}

fn expect_chart(tab: BrowserTab, study: Study, year: [List<Light>]) {
  // The chart leaves out the hours that are always dark, and has to show all the others.
  height = number((tab.attribute(css(".shading"), "viewBox") else "").cut_last(' ').1)
  shift = tab.attribute(css(".shading > g"), "transform") else ""
  top = -number(shift.cut(' ').1?.strip_suffix(")"))

  for it in shades(study) + [Shade { light: :sunny, name: "Direct sun", tone: "sunny" }] {
    var expected = ""
    for day, lights in year {
      for (from, to) in stretches(lights, it.light) {
        expected.add("M{day},{from}h1V{to}h-1Z")
        expect top <= F64(from) and F64(to) <= top + height
      }
    }

    expect outline(tab, ".region[data-tone={it.tone}]") == expected
    expect tab.texts(css(".legend [data-tone={it.tone}]"))
      == if expected == "" { [] } else { [it.name] }
  }

  // Each span of hours has a box on the season's first day, as far as the chart goes.
  first_box = ".wished-hours[x='{season_days(study)[0]}']"
  expect tab.count(css(first_box)) == entered_hours(study.wish).size
  for it in entered_hours(study.wish) {
    (from, to) = (max(F64(it.from), top), min(F64(it.to), top + height))
    expect tab.count(css("{first_box}[y='{from}'][height='{to - from}']")) == 1
  }

  expect (tab.count(css(".wished-amount")) > 0) == is_whole_day(study.wish)
}

// A graph begins at its baseline, and then has a step for each day.
fn expect_graph(tab: BrowserTab, selector: Str, minutes: [Int]) {
  steps = outline(tab, selector).split('V').list()
  baseline = number(steps[0].strip_prefix("M0,"))
  expect minutes.all(it => F64(it) <= baseline)
  expect steps[1..steps.size - 1].map(step => baseline - number(step.strip_suffix("h1")))
    == minutes.map(it => F64(it))
}

fn expect_month(tab: BrowserTab, study: Study, month: Int, days: [List<Light>]) {
  sun = days.map(day => sunny_minutes(day))
  row = tab.texts(css("#months tbody tr:nth-child({month}) > *"))
  expect row[..5] == [
    month_names[month - 1],
    duration((F64(sun.sum()) / F64(sun.size)).round().to_int_clamped()),
    duration(sun.min() else 0),
    duration(sun.max() else 0),
    whole_hours(sun.sum()),
  ]

  // If two obstacles take as much, either may be named.
  losses =
    shades(study).map(it => (it.name, days.sum(day => day.count(light => light == it.light))))
  most = losses.map(it => it.1).max() else 0
  expect if most == 0 { row[5] == "Nothing" } else { losses.has((row[5], most)) }
}

fn expect_day(tab: BrowserTab, study: Study, day: Day) {
  tab.type("Date, month", month_names[Int(date_in_2028(day).month) - 1])
  tab.type("Date, day", "{date_in_2028(day).day}")
  lights = modeled_day(study.site, study.floor, day)
  expect tab.texts(css("#day h2")) == ["{duration(sunny_minutes(lights))} of sun on {date(day)}"]
  expect tab.texts(css(".periods li")) == stretches(lights, :sunny)
    .map(((from, to)) => "{clock(from)}–{clock(to)} {duration(to - from)}")

  sunrise = lights.find_where(light => light != :night) else {
    expect tab.is_visible("The sun doesn’t rise on this day, at this latitude.")
    return
  }

  sunset = 1 + (lights.find_last_where(light => light != :night) else sunrise)
  expect tab.texts(css("#day h3"))[0] == "Sunny periods on {floor_shown(study)}"
  expect tab.texts(css("#daylight"))
    == ["{duration(daylight_minutes(lights))} of daylight, {clock(sunrise)}–{clock(sunset)}"]

  var shares: List<Text> = ["Direct sun {duration(sunny_minutes(lights))}"]
  for it in shades(study) {
    minutes = lights.count(light => light == it.light)
    if minutes > 0 { shares.push("{it.name} {duration(minutes)}") }
  }

  expect tab.texts(css(".shares li")).sorted() == shares.sorted()
}

fn expect_walls(tab: BrowserTab, outlook: Outlook, eye: F64) {
  for i, wall in towers.walls(outlook, eye) {
    group = ".neighbor:nth-of-type({i + 1})[data-tone=building-{wall.index}]"
    expect outline(tab, "{group} > .{if wall.is_roof { "roof" } else { "face" }}") == wall.outline
  }
}

// The shapes themselves are tested in drawing/. This checks that they're drawn for this floor.
fn expect_viewpoint(tab: BrowserTab, study: Study) {
  (outlook, eye) = (first_view(study.site), study.site.floor_height * F64(study.floor - 1) + 1.2)
  expect tab.has_text(css(".fields .hint"), "this window is {eye.to_fixed(1)} m up.")
  has_open_sky = study.floor == study.site.floors and not study.site.has_top_overhang
  expect tab.has_text(css(".fields .hint"), "It has open sky.") == has_open_sky
  expect (tab.count(css(".overhang")) == 0)
    == (has_open_sky or study.site.windows[0].balcony.depth == 0.0)
  expect_walls(tab, outlook, eye)

  // The page opens at 12:30, on 21 December unless that's outside a named season.
  days = season_days(study)
  day = if study.wish.season == :dates or days.has(355) { 355 } else { days[20] }
  frame = map.Frame.around(outlook.blocks, places: study.site.windows.map(it => it.place()))
  ray = outlook.ray_at(day, 750)
  pieces = outlook.blocks.flat_map(block => map.shadow(block, ray, eye))
  expect outline(tab, ".shadows") == pieces.map(piece => frame.outline(piece)).join("")
}

fn table_row(name: Str, lights: [Light], lowest: Int?) -> List<Text> {
  periods = stretches(lights, :sunny).map(((from, to)) => "{clock(from)}–{clock(to)}").join(", ")
  [
    name,
    if periods == "" { "None" } else { periods },
    duration(sunny_minutes(lights)),
    if lowest is some(floor) { "Floor {floor}" } else { "No floor" },
  ]
}

// The table, and then each window's strip and skyline, on the day that's shown.
fn expect_windows(tab: BrowserTab, study: Study, day: Day, lowest: Int?) {
  (site, floor) = (study.site, study.floor)
  if site.windows.size == 1 { return }
  rows = site.windows.map(it => {
    table_row(
      it.name,
      modeled_window(site, it, floor, day),
      lowest_alone(study, it).map(n => Int(n)),
    )
  })

  expect compared(tab)
    == rows + [table_row("Whole apartment", modeled_day(site, floor, day), lowest)]
  for window in site.windows {
    tab.click("View from {window.name}")
    expect_walls(tab, Outlook(site, window), site.floor_height * F64(floor - 1) + 1.2)
    lights = modeled_window(site, window, floor, day)
    for it in shades(study) + [Shade { light: :sunny, name: "Direct sun", tone: "sunny" }] {
      expected = stretches(lights, it.light)
      expect tab.count(css(".strip [data-tone={it.tone}]")) == expected.size
      for (from, to) in expected {
        expect tab.attribute(css(".strip [data-tone={it.tone}][x='{from}']"), "width")
          == "{to - from}"
      }
    }
  }
}

fn expect_figures(tab: BrowserTab, study: Study) {
  expect_viewpoint(tab, study)
  lowest = expect_advice(tab, study)
  expect_year(tab, study)
  for day in [0, 59, 172, 280, 365] { expect_day(tab, study, day) }
  expect_windows(tab, study, 365, lowest)
}

test "a generated study's figures are the model's" {
  set_time_limit(120s)
  study = close_study(u32(each(0..12)))
  expect_figures(open_study(study), study)
}

test "a generated apartment's figures are the model's, as a whole and at each window" {
  set_time_limit(120s)
  study = corner_study(u32(each(0..12)))
  expect_figures(open_study(study), study)
}

test "a generated wish with two spans of hours gets the model's figures" {
  set_time_limit(120s)
  study = two_span_study(u32(each(0..12)))
  expect_figures(open_study(study), study)
}

test "a wish that no floor meets gets the model's reasons" {
  set_time_limit(120s)
  seed = u32(each(0..22))
  var study = match seed {
    0..=11 => close_study(seed)
    12..=15 => corner_study(seed)
    else => two_span_study(seed)
  }

  study.floor = 1
  study.site.floors = 6
  if each(false, true) { study.site = with_open_top(study.site) }

  // The wish is for all of the daylight on the darkest day, or for a minute more than there is.
  day = fare(study, 6).darkest_day
  daylight = daylight_minutes(in_wished_hours(study.wish, modeled_day(study.site, 6, day)))
  study.wish.minutes = daylight + study.site.windows[0].facing % 2
  tab = open_study(study)
  expect tab.is_visible("No floor meets the wish")
  expect expect_advice(tab, study) is none
}

test "the example's figures are the model's, on its own floor and on the top one" {
  set_time_limit(120s)
  study = Study { ..example, floor: each(12, 32) }
  expect_figures(open_study(study), study)
}

test "with an open top floor, its figures and those of the floor below are the model's" {
  set_time_limit(120s)
  (site, floor, minutes) = each(
    (example.site, 31, 240),
    (spire_site, 10, 240),
    (spire_site, 10, 600),
    (Site { ..spire_site, floors: 1 }, 1, 240),
  )

  wish = Wish { ..example.wish, minutes, season: :summer }
  study = Study { site: with_open_top(site), floor, wish }
  expect_figures(open_study(study), study)
}

// Replaces the example a field at a time, as an agent would.
fn type_study(tab: BrowserTab, study: Study) {
  tab.click(role(:tab, "Neighbors"))
  for building in example.site.buildings { tab.click("Remove {building.name}") }
  for building in study.site.buildings {
    tab.click("Add a neighbor")
    tab.type("Name", building.name)
    enter(tab, "Direction", "{building.bearing}")
    enter(tab, "Distance", "{building.distance}")
    enter(tab, "Height", "{building.height}")
    enter(tab, "Width", "{building.width}")
    enter(tab, "Depth", "{building.depth}")
    enter(tab, "Rotation", "{building.rotation}")
  }

  // The season is chosen before the latitude, which has to move it to the right half of the year.
  tab.click(role(:tab, "Buyer’s wish"))
  enter(tab, "Sun each day", "{F64(study.wish.minutes) / 60.0}")
  tab.type("Earliest time", "{study.wish.hours.from}")
  tab.type("Latest time", "{study.wish.hours.to}")
  tab.click(study.wish.season.label)

  tab.click(role(:tab, "Apartment"))
  enter(tab, "Latitude", "{study.site.latitude}")
  enter(tab, "Window faces", "{study.site.windows[0].facing}")
  enter(tab, "Top floor", "{study.site.floors}")
  enter(tab, "Floor", "{study.floor}")
  enter(tab, "Floor to floor", "{study.site.floor_height}")
  enter(tab, "Overhang depth", "{study.site.windows[0].balcony.depth}")
  enter(tab, "Overhang width", "{study.site.windows[0].balcony.width}")
}

const sydney = Study {
  site: Site {
    latitude: -33.87,
    floors: 41,
    floor_height: 3.15,
    windows: one_window(20, Balcony { depth: 1.35, width: 5.5 }),
    buildings: [
      Building {
        name: "Spire",
        bearing: 352,
        distance: 38.5,
        width: 31.0,
        depth: 22.0,
        height: 141.0,
        rotation: 20,
      },
      Building {
        name: "Wharf",
        bearing: 47,
        distance: 24.0,
        width: 52.0,
        depth: 16.5,
        height: 96.0,
        rotation: 125,
      },
    ],
  },
  floor: 27,
  wish: Wish { ..example.wish, minutes: 165, hours: Hours { from: 9 * 60, to: 15 * 60 + 30 } },
}

const equator = Study {
  site: Site {
    ..facing(sydney.site, 95),
    latitude: 0.0,
    floors: 18,
    buildings: [
      Building {
        name: "Slab",
        bearing: 105,
        distance: 21.0,
        width: 70.0,
        depth: 14.0,
        height: 48.0,
        rotation: 100,
      },
    ],
  },
  floor: 13,
  wish: Wish { ..example.wish, minutes: 150, season: :autumn },
}

// It has the midnight sun in June, and no sun at all around New Year.
const arctic = Study {
  site: Site { ..facing(sydney.site, 340), latitude: 69.65, floors: 9 },
  floor: 9,
  wish: Wish { ..example.wish, minutes: 90, season: :summer },
}

test "a study that's typed into the fields gets the model's figures" {
  set_time_limit(120s)
  (tab, study) = (open_tab("/"), each(sydney, equator, arctic))
  type_study(tab, study)
  expect tab.stored(:local, "study") == json.encode(study)
  expect_figures(tab, study)
}

test "the tallest building with the most neighbors gets the model's figures, for one window or four" {
  set_time_limit(120s)
  buildings = List.filled_by(10, i => Building {
    name: "",
    bearing: 108 + 16 * i,
    distance: 240.0 - 9.0 * F64(i),
    width: 40.0,
    depth: 30.0,
    height: 400.0 + 8.0 * F64(i),
  })

  var study = Study {
    site: Site { ..facing(example.site, 180), floors: 120, floor_height: 3.5, buildings },
    floor: 117,
    wish: Wish {
      minutes: 300,
      hours: all_day,
      season: :dates,
      dates: Span { first: 364, last: 1 },
    },
  }

  for i in 1..each(1, 4) {
    turned = Window { ..study.site.windows[0], name: "Window {i + 1}", facing: 90 + 50 * i }
    study.site.windows.push(Window { ..turned, bearing: 100 * i, distance: 50.0 })
  }

  expect_figures(open_study(study), study)
}
