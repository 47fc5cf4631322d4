// A finger that scrolls the page changes nothing. One that taps or drags sideways does.
import test_tabs { BrowserTab, css, role }
import ./drawing/shapes { number }
import ./rules/wish { Hours }
import ./views/steps {
  answer, enter, enter_two_spans, moment, open_phone, size_in_own_units, sliders, swipe_up, tap,
  touch,
}

with test_tabs

const pictures = [".floors", ".shading", ".daily", ".skyline"]

test "a swipe from a neighbor's slider only scrolls, but a tap or a sideways drag sets it" {
  set_time_limit(120s)
  tab = open_phone()
  tab.tap(role(:tab, "Neighbors"))
  swipe_up(tab, "Height slider", 0.25)
  for _ in 0..2 {
    expect tab.value("Height") == "112"
    expect answer(tab) == "Floor 16 is the lowest that meets the wish"
    tab.reload()
    tab.tap(role(:tab, "Neighbors"))
  }

  tap(tab, "Height slider", 0.25)
  expect tab.value("Height") == "56" and answer(tab) == "Floor 12 is the lowest that meets the wish"
  _ = touch(tab, "Height slider", 0.25, way: [(130.0, 0.0)])
  expect tab.value("Height") == "250"
}

test "a swipe keeps a latitude that its slider can't give, and the floor and day that depend on it" {
  set_time_limit(120s)
  tab = open_phone()
  enter(tab, "Latitude", "43.653")
  enter(tab, "Floor", "30")
  swipe_up(tab, "Latitude slider", 0.25)
  swipe_up(tab, "Top floor slider", 0.25)
  expect (tab.value("Latitude"), tab.value("Top floor")) == ("43.653", "32")
  expect moment(tab) == "21 Dec, 12:30, Floor 30"
  expect answer(tab) == "Floor 16 is the lowest that meets the wish"
}

test "a swipe from the wish's hours or the time of day only scrolls" {
  set_time_limit(120s)
  tab = open_phone()
  tab.tap(role(:tab, "Buyer’s wish"))
  swipe_up(tab, css("#span-first"), 0.6)
  swipe_up(tab, "Solar time", 0.25)
  expect tab.texts(css("#wish"))
    == ["At least 4 h of direct sun, on every day from 1 December to 29 February."]
  expect (tab.value("Earliest time"), tab.value("Latest time")) == ("0", "1440")
  expect moment(tab) == "21 Dec, 12:30, Floor 12"
}

test "a swipe from the floors' bars, a chart or the skyline only scrolls, but a tap chooses" {
  set_time_limit(120s)
  tab = open_phone()
  for picture in pictures { swipe_up(tab, css(picture), 0.5) }
  expect moment(tab) == "21 Dec, 12:30, Floor 12"
  tab.finger_down(css(".floors"), 50.0, 4.5)
  tab.finger_up()
  expect moment(tab) == "21 Dec, 12:30, Floor 28"
}

// The last two begin sideways, by less than it takes for the browser to rule out a scroll, and end
// sideways, after it has begun one.
const swipes: List<List<(F64, F64)>> = [
  [(0.0, -200.0)],
  [(-60.0, 120.0)],
  [(12.0, 0.0), (12.0, -200.0)],
  [(0.0, -60.0), (80.0, -120.0)],
]

fn all_that_is_known(tab: BrowserTab) -> (Text, Text?) {
  (tab.screen(), tab.stored(:local, "study"))
}

fn expect_only_scrolls(tab: BrowserTab, target: Str, across: F64) {
  before = all_that_is_known(tab)
  for way in swipes {
    expect touch(tab, target, across, way: way).abs() > 50.0
    expect all_that_is_known(tab) == before
  }
}

fn open_every_field(topic: Str) -> BrowserTab {
  tab = open_phone()
  tab.tap("Add a window")
  tab.tap(role(:tab, "Buyer’s wish"))
  enter_two_spans(tab, Hours { from: 480, to: 900 }, Hours { from: 540, to: 960 })
  tab.tap(role(:tab, topic))
  tab
}

test "no swipe that scrolls changes anything, whichever slider it begins on" {
  set_time_limit(300s)
  tab = open_every_field(each("Apartment", "Neighbors", "Buyer’s wish"))
  for slider in sliders(tab) { expect_only_scrolls(tab, slider, 0.3) }
}

test "every slider is set by a tap, follows a sideways drag, and has its keys after a swipe" {
  set_time_limit(300s)
  tab = open_every_field(each("Apartment", "Neighbors", "Buyer’s wish"))
  for slider in sliders(tab) {
    (start, box) = (number(tab.value(slider)), tab.bounding_box(slider))
    tap(tab, slider, 0.85)
    tapped = number(tab.value(slider))
    expect tapped != start

    // The two halves of a span's slider change size as it's set.
    thumb = box.x + 0.85 * box.width
    tab.finger_down(slider, thumb - tab.bounding_box(slider).x, 8.0)
    tab.finger_move(slider, thumb - 25.0 - tab.bounding_box(slider).x, 8.0)
    dragged = number(tab.value(slider))
    tab.finger_up()
    expect dragged < tapped and number(tab.value(slider)) == dragged
  }

  // These come last, since a span's thumb that has the focus takes the track up to the other.
  for slider in sliders(tab) {
    start = number(tab.value(slider))
    swipe_up(tab, slider, 0.3)
    tab.press_in(slider, "right")
    expect number(tab.value(slider)) > start
  }
}

test "no swipe that scrolls changes anything, whichever picture it begins on" {
  set_time_limit(300s)
  tab = open_phone()

  // The other is the plan, where a finger drags and never scrolls.
  expect tab.count(css("svg[aria-label]")) == pictures.size + 1
  for picture in pictures { expect_only_scrolls(tab, css(picture), 0.4) }
}

test "on every picture, a sideways drag chooses as it goes, and ends as a tap there would" {
  set_time_limit(300s)
  (tab, picture) = (open_phone(), css(pictures[each(0..pictures.size)]))
  start = moment(tab)
  tap(tab, picture, 0.7)
  tapped = moment(tab)
  expect tapped != start

  tab.store(:local, "study", none)
  tab.reload()
  (width, height) = size_in_own_units(tab, picture)
  tab.finger_down(picture, 0.3 * width, 0.4 * height)
  tab.finger_move(picture, 0.7 * width, 0.5 * height)
  expect moment(tab) == tapped
  tab.finger_up()
  expect moment(tab) == tapped
}

test "a swipe doesn't stop the day from playing" {
  set_time_limit(120s)
  tab = open_phone()
  tab.set_frame_rate(2)
  tab.tap("Play the day")
  swipe_up(tab, each("Solar time", css(".skyline")), 0.5)
  expect tab.is_visible("Pause")
}

test "a swipe with two fingers changes nothing, though the browser doesn't take it over" {
  set_time_limit(120s)
  (tab, target) = (open_phone(), each("Top floor slider", css(".floors")))
  swipe_up(tab, target, 0.3)
  before = all_that_is_known(tab)
  (width, height) = size_in_own_units(tab, target)
  for finger in [1, 2] {
    tab.finger_down(target, 0.3 * F64(finger) * width, height / 2.0, finger: finger)
  }

  for finger in [1, 2] {
    tab.finger_move(target, 0.3 * F64(finger) * width, -10.0, finger: finger)
  }

  for finger in [1, 2] { tab.finger_up(finger: finger) }
  expect all_that_is_known(tab) == before
}
