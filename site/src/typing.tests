// However a number's field is left, its number is used, or the page says that it wasn't.
import json
import test_tabs { BrowserTab, css, open_tab, role, wait }
import ./drawing/map { Frame }
import ./drawing/path { Spot }
import ./rules/samples { first_view, kitchen, with_window }
import ./rules/study { Study, example }
import ./views/steps {
  answer, drag_on_plan, enter, moment, notices, open_phone, open_study, sliders, tap,
}

with test_tabs

fn on_plan(number: Int) -> Text { css(".plan .label", text: "{number}") }

test "a height that isn't finished is used when another neighbor is pressed on the plan" {
  set_time_limit(120s)
  tab = open_tab("/")
  tab.click(on_plan(2))
  tab.type("Height", "120")
  if each(false, true) {
    blocks = first_view(example.site).blocks
    tower = Frame.around(blocks, example.site.windows).spot(blocks[0].center)
    drag_on_plan(tab, [tower, Spot { x: 300.0, y: 60.0 }])
    tab.click("Undo")
  } else {
    tab.click(on_plan(1))
  }

  expect (tab.value("Name"), tab.value("Height")) == ("Harbor Tower", "112")
  expect answer(tab) == "Floor 30 is the lowest that meets the wish"
  tab.click(role(:button, "The Maltings"))
  expect tab.value("Height") == "120"
}

test "a latitude that isn't finished is used when a building is clicked or tapped" {
  set_time_limit(120s)
  is_phone = each(false, true)
  tab = if is_phone { open_phone() } else { open_tab("/") }
  tab.type("Latitude", "51.5")
  if is_phone { tab.tap(on_plan(3)) } else { tab.click(on_plan(3)) }
  expect answer(tab) == "Floor 19 is the lowest that meets the wish"
}

test "a wish that isn't finished is used when the arrow is clicked" {
  tab = open_tab("/")
  tab.click(role(:tab, "Buyer’s wish"))
  tab.type("Sun each day", "6")
  tab.click(css(".plan .arrow"))
  expect answer(tab) == "Floor 19 is the lowest that meets the wish"
  expect tab.value("Window faces") == "195"
}

const two_windows = Study { ..example, site: with_window(example.site, kitchen) }

// A field from each form.
table Sample | topic: Str     | owner: Str?    | label: Str       | in_use: Str {
  latitude   | "Apartment"    | none           | "Latitude"       | "43.7"
  overhang   | "Apartment"    | "Kitchen"      | "Overhang width" | "4"
  height     | "Neighbors"    | "The Maltings" | "Height"         | "64"
  sun        | "Buyer’s wish" | none           | "Sun each day"   | "4"
}

fn Sample.type(self, tab: BrowserTab, text: Str) {
  tab.click(role(:tab, @topic))
  if @owner is some(name) { tab.click(role(:button, name)) }
  tab.type(@label, text)
}

fn Sample.set_to(self, number: Int) -> Study {
  var study = two_windows
  match self {
    :latitude => study.site.latitude = F64(number)
    :overhang => study.site.windows[1].balcony.width = F64(number)
    :height => study.site.buildings[1].height = F64(number)
    :sun => study.wish.minutes = number * 60
  }

  study
}

const first_arrow = css(".plan .arrow", text: "A")

// Each kind of control, of those that change no entry.
fn ways_out(sample: Sample) -> List<Text> {
  [
    on_plan(1),
    first_arrow,
    css(".skyline"),
    css(".daily"),
    "Solar time",
    "View from Window 1",
    role(:tab, if sample.topic == "Neighbors" { "Apartment" } else { "Neighbors" }),
  ]
}

test "whatever is pressed next, a typed number is used for its own field and no other" {
  set_time_limit(300s)
  (sample, is_finger) = (Sample.all[each(0..Sample.all.size)], each(false, true))
  tab = open_study(two_windows)
  for i, way in ways_out(sample) {
    sample.type(tab, "{i + 5}")
    if is_finger { tab.tap(way) } else { tab.click(way) }
    expect tab.stored(:local, "study") == json.encode(sample.set_to(i + 5))
    if way == first_arrow {
      expect (tab.value("Window name"), tab.value("Overhang width")) == ("Window 1", "4")
    }
  }
}

test "a typed number is used before the press that follows it, which may depend on it" {
  set_time_limit(120s)
  tab = open_phone()
  tab.type("Top floor", "40")
  tap(tab, "Floor slider", 0.99)
  expect (tab.value("Top floor"), tab.value("Floor")) == ("40", "32")
  tab.type("Floor", "30")
  tap(tab, "Top floor slider", 0.25)
  expect (tab.value("Top floor"), tab.value("Floor")) == ("18", "18")
  tab.type("Floor", "5")
  tab.finger_down(css(".floors"), 50.0, 0.5)
  tab.finger_up()
  expect tab.value("Floor") == "18"
}

test "a press chooses the neighbor that was under it, though a typed distance redraws the plan" {
  tab = open_tab("/")
  tab.click(on_plan(2))
  tab.type("Distance", "400")
  tab.click(on_plan(4))
  expect (tab.value("Name"), tab.value("Distance")) == ("Beacon Point", "84")
  tab.click(role(:button, "The Maltings"))
  expect tab.value("Distance") == "400"
}

// What's said of refused numbers, under a field or in a notice, and is on a screen this high.
fn readable(tab: BrowserTab, screen_height: F64 = 800.0) -> List<Text> {
  messages = css(".number-field [role=alert], [data-kind=error] > :first-child")
  var found = List<Text>()
  for i, text in tab.texts(messages) {
    box = tab.bounding_boxes(messages)[i]
    if 0.0 <= box.y + box.height / 2.0 < screen_height { found.push(text) }
  }

  found
}

test "a refused latitude is still told of once another tab has opened, and only once" {
  tab = open_tab("/")
  tab.type("Latitude", "51,5")
  tab.click(each(role(:tab, "Neighbors"), on_plan(1)))
  expect tab.value("Name") == "Harbor Tower" and tab.count(role(:alert), showing: "Latitude") == 0
  expect readable(tab) == ["Latitude: That wasn’t used, and 43.7 is still in use."]
}

test "a refused height is told of by its neighbor's name, once another has been chosen" {
  tab = open_tab("/")
  tab.click(role(:tab, "Neighbors"))
  tab.type("Height", "1200")
  tab.click(each(role(:button, "The Maltings"), on_plan(2)))
  expect (tab.value("Name"), tab.value("Height")) == ("The Maltings", "64")
  expect readable(tab) == ["Harbor Tower’s Height: 1200 wasn’t used, and 112 is still in use."]
}

test "a window's refusal has nothing to do with a neighbor of the same name" {
  set_time_limit(120s)
  tab = open_tab("/")
  tab.type("Window name", "Harbor Tower")
  enter(tab, "Overhang width", "2000")
  tab.click(role(:tab, "Neighbors"))
  notice = "Harbor Tower’s Overhang width: 2000 wasn’t used, and 4 is still in use."
  expect readable(tab) == [notice] and tab.value("Width") == "30"
  enter(tab, "Width", "20")
  expect readable(tab) == [notice]
  expect answer(tab) == "Floor 15 is the lowest that meets the wish"
  expect tab.texts(css("#day h2")) == ["2 h 57 min of sun on 21 December"]
}

test "a refusal goes when its neighbor is renamed" {
  set_time_limit(120s)
  tab = open_tab("/")
  tab.click(role(:tab, "Neighbors"))
  enter(tab, "Height", "1200")
  expect tab.texts(role(:alert))
    == ["1200 wasn’t used, and 112 is still in use. Enter a number from 1 to 1000."]
  tab.type("Name", "The Spike")
  expect tab.count(role(:alert)) == 0 and notices(tab) == [] and tab.value("Height") == "112"
}

// Under its field, a message needs no name, and says what the field takes.
fn expect_told(tab: BrowserTab, sample: Sample, entry: Str) {
  words = "{entry} wasn’t used, and {sample.in_use} is still in use."
  name = if sample.owner is some(owner) { "{owner}’s {sample.label}" } else { "{sample.label}" }
  messages = readable(tab)
  expect messages.size == 1
  if messages[0] == "{name}: {words}" { return }
  expect messages[0].starts_with("{words} Enter ") and tab.value(sample.label) == sample.in_use
}

test "whatever is pressed next, a refused number is told of where that can be read" {
  set_time_limit(300s)
  (sample, is_phone) = (Sample.all[each(0..Sample.all.size)], each(false, true))
  tab = open_study(two_windows)
  if is_phone { tab.resize(390, 800) }
  for i, way in ways_out(sample) {
    sample.type(tab, "{i + 2000}")
    if is_phone { tab.tap(way) } else { tab.click(way) }
    expect_told(tab, sample, "{i + 2000}")
    expect tab.stored(:local, "study") == json.encode(two_windows)
    if tab.is_visible("OK") { tab.click("OK") }
  }
}

test "every field's notice names it, and has its own number" {
  set_time_limit(300s)
  tab = open_study(two_windows)
  sample = Sample.all[each(1..Sample.all.size)]
  sample.type(tab, sample.in_use)
  for slider in sliders(tab) {
    label = slider.strip_suffix(" slider") else continue
    sample.type(tab, sample.in_use)
    in_use = tab.value(label)
    tab.type(label, "-100")
    tab.click(role(:tab, if sample.topic == "Neighbors" { "Apartment" } else { "Neighbors" }))
    is_shared = ["Latitude", "Floor", "Top floor", "Floor to floor"].has(label)
    owner = if sample.owner is some(name) and not is_shared { "{name}’s " } else { "" }
    expect readable(tab) == ["{owner}{label}: -100 wasn’t used, and {in_use} is still in use."]
    tab.click("OK")
    expect readable(tab) == []
  }
}

test "a message outlasts the press that caused it, even if that changes the number" {
  set_time_limit(120s)
  tab = open_study(two_windows)
  (sample, way, message) = each(
    (Sample.height, "Height slider", "2000 wasn’t used, and 127 is still in use. Enter"),
    (Sample.height, "Remove The Maltings", "The Maltings’s Height: 2000 wasn’t used."),
    (Sample.overhang, "Start over", "Kitchen’s Overhang width: 2000 wasn’t used."),
  )
  sample.type(tab, "2000")
  tab.click(way)
  expect readable(tab).size == 1 and readable(tab)[0].starts_with(message)
}

test "each message follows the person about until its own number is mended or changed" {
  set_time_limit(120s)
  tab = open_tab("/")
  enter(tab, "Latitude", "100")
  enter(tab, "Floor", "99")
  tab.click(role(:tab, "Neighbors"))
  enter(tab, "Width", "40")
  wait(10m)
  latitude = "Latitude: 100 wasn’t used, and 43.7 is still in use."
  expect readable(tab).sorted() == ["Floor: 99 wasn’t used, and 12 is still in use.", latitude]

  tab.click("Up a floor")
  expect readable(tab) == [latitude]
  tab.click(role(:tab, "Apartment"))
  expect readable(tab)
    == ["100 wasn’t used, and 43.7 is still in use. Enter a number from -90 to 90."]
  enter(tab, "Latitude", "51.5")
  tab.click(role(:tab, "Neighbors"))
  expect readable(tab) == []
}

test "a press on a picture is for what was drawn, though a typed number redraws it" {
  set_time_limit(120s)
  tab = open_tab("/")
  (label, typed, picture, x, y, expected) = each(
    ("Top floor", "40", ".floors", 50.0, 4.5, "Floor 28"),

    // The chart begins at 04:00, and at this latitude it will begin at midnight.
    ("Latitude", "70", ".shading", 172.5, 12.5 * 60.0, "21 Jun, 16:"),
  )
  tab.type(label, typed)
  tab.point_at(css(picture), x, y)
  tab.pointer_down()
  tab.pointer_up()
  expect moment(tab).contains(expected) and tab.value(label) == typed
}

test "a latitude that's finished by a press on the chart then brings that day into the season" {
  set_time_limit(120s)
  tab = open_tab("/")
  tab.type("Latitude", "-33.9")
  tab.point_at(css(".daily"), 10.5, 100.0)
  tab.pointer_down()
  tab.pointer_up()
  expect moment(tab) == "21 Jun, 12:30, Floor 12"
}

test "one finger on the plan's open ground finishes a typed number when it lifts, and two don't" {
  set_time_limit(120s)
  (tab, fingers) = (open_phone(), each(1, 2))
  tab.type("Latitude", "51.5")
  for finger in 1..=fingers {
    tab.finger_down(css(".plan"), 20.0 * F64(finger), 60.0, finger: finger)
  }

  for finger in 1..=fingers {
    tab.finger_move(css(".plan"), 20.0 * F64(finger), 100.0, finger: finger)
  }

  expect answer(tab) == "Floor 16 is the lowest that meets the wish"
  for finger in 1..=fingers { tab.finger_up(finger: finger) }
  expect answer(tab)
    == "Floor {if fingers == 1 { 19 } else { 16 }} is the lowest that meets the wish"
}

test "a press on the floor's slider stops at a lower top floor that has just been typed" {
  set_time_limit(120s)
  tab = open_phone()
  tab.type("Top floor", "20")
  tap(tab, "Floor slider", 0.99)
  expect tab.value("Floor") == "20" and tab.count(role(:alert)) == 0
}
