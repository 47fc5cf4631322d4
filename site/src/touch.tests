// A finger that scrolls the page changes nothing. One that taps or drags sideways does.
import test_tabs { css, role }
import ./views/steps { answer, enter, moment, open_phone, swipe_up, tap, touch }

with test_tabs

test "a swipe from a neighbor's slider only scrolls, but a tap or a sideways drag sets it" {
  set_time_limit(120s)
  tab = open_phone()
  tab.tap(role(:tab, "Neighbors"))
  swipe_up(tab, "Height slider", 0.25)
  for _ in 0..2 {
    expect tab.value("Height") == "112"
    expect answer(tab) == "Floor 16 is the lowest that meets the wish"
    tab.reload()
    tab.tap(role(:tab, "Neighbors"))
  }

  tap(tab, "Height slider", 0.25)
  expect tab.value("Height") == "56" and answer(tab) == "Floor 12 is the lowest that meets the wish"
  _ = touch(tab, "Height slider", 0.25, way: [(130.0, 0.0)])
  expect tab.value("Height") == "250"
}

test "a swipe keeps a latitude that its slider can't give, and the floor and day that depend on it" {
  set_time_limit(120s)
  tab = open_phone()
  enter(tab, "Latitude", "43.653")
  enter(tab, "Floor", "30")
  swipe_up(tab, "Latitude slider", 0.25)
  swipe_up(tab, "Top floor slider", 0.25)
  expect (tab.value("Latitude"), tab.value("Top floor")) == ("43.653", "32")
  expect moment(tab) == "21 Dec, 12:30, Floor 30"
  expect answer(tab) == "Floor 16 is the lowest that meets the wish"
}

test "a swipe from the wish's hours or the time of day only scrolls" {
  set_time_limit(120s)
  tab = open_phone()
  tab.tap(role(:tab, "Buyer’s wish"))
  swipe_up(tab, css("#span-first"), 0.6)
  swipe_up(tab, "Solar time", 0.25)
  expect tab.texts(css("#wish"))
    == ["At least 4 h of direct sun, on every day from 1 December to 29 February."]
  expect (tab.value("Earliest time"), tab.value("Latest time")) == ("0", "1440")
  expect moment(tab) == "21 Dec, 12:30, Floor 12"
}
