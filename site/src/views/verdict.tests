// The figures for the example were worked out by a separate program, and not copied from the page.
import test_tabs { css, open_tab }
import ./steps { enter }

with test_tabs

test "the example's floor falls short, and a higher one is recommended" {
  tab = open_tab("/")
  expect tab.texts(css(".verdict h2")) == ["Floor 16 is the lowest that meets the wish"]
  expect tab.texts(css("#wish"))
    == ["At least 4 h of direct sun, on every day from 1 December to 29 February."]
  expect tab.texts(css(".verdict li")) == [
    "Floor 12 falls short on 65 of 91 days. Its darkest day is 18 December, with 2 h 31 min.",
    "Floor 30 clears the neighbors. From there up, they take none of this sun.",
  ]
}

test "the recommended floor has what's promised on its darkest day, and the one below doesn't" {
  tab = open_tab("/")
  tab.click("Go to floor 16")
  expect tab.texts(css("#this-floor"))
    == ["Floor 16 meets it. Its darkest day is 18 December, with 4 h 34 min."]
  tab.click("18 December")
  expect tab.texts(css("#day h2")) == ["4 h 34 min of sun on 18 December"]
  tab.click("Down a floor")
  expect tab.texts(css("#day h2")) == ["3 h 43 min of sun on 18 December"]
  expect tab.texts(css("#this-floor strong")) == ["Floor 15 falls short on 23 of 91 days."]
}

test "the floor that clears the neighbors loses nothing to them" {
  tab = open_tab("/")
  tab.click("Floor 30")
  expect tab.texts(css(".shares li")) == ["Direct sun 8 h 44 min"]
}

test "the top floor can be the one that clears the neighbors" {
  tab = open_tab("/")
  (top, expected) = each(
    ("30", "Floor 30 clears the neighbors. From there up, they take none of this sun."),
    ("29", "No floor clears the neighbors. They take some of this sun even from the top."),
  )
  enter(tab, "Top floor", top)
  expect tab.texts(css("#clearance")) == [expected]
}

test "a window that faces north is told that its wall takes the sun" {
  tab = open_tab("/")
  enter(tab, "Window faces", "0")
  expect tab.texts(css(".verdict h2, #cause")) == [
    "No floor meets the wish",
    "The darkest day on floor 32, the top, is 1 January. Own wall takes 8 h 48 min.",
  ]
}

test "in a polar night, it's the daylight that's missing, and no obstacle is named" {
  tab = open_tab("/")
  enter(tab, "Window faces", "0")
  enter(tab, "Latitude", "70")
  expect tab.texts(css("#cause")) == [
    "The darkest day on floor 32, the top, is 1 January. It has 0 min of daylight, less than the 4 h that’s wished for.",
  ]
}

test "in summer the overhang is named before the wall, and the date leads to that floor's day" {
  tab = open_tab("/")
  tab.click("Buyer’s wish")
  tab.click("Summer")
  expect tab.texts(css("#cause")) == [
    "The darkest day on floor 32, the top, is 14 June. Balcony overhang takes 6 h 40 min, Own wall takes 6 h 33 min.",
  ]
  tab.click(css("#cause button"))
  expect tab.texts(css("#day h2")) == ["2 h 1 min of sun on 14 June"]
  expect tab.is_visible("Sunny periods on floor 32")
}
