// The figures for the example were worked out by a separate program, and not copied from the page.
import test_tabs { css, open_tab }
import ./steps { enter }

with test_tabs

test "the example's floor falls short, and a higher one is recommended" {
  tab = open_tab("/")
  expect tab.texts(css(".verdict h2")) == ["Floor 16 is the lowest that meets the wish"]
  expect tab.texts(css("#wish"))
    == ["At least 4 h of direct sun, on every day from 1 December to 29 February."]
  expect tab.texts(css(".verdict li")) == [
    "Floor 12 falls short on 65 of 91 days. Its darkest day is 18 December, with 2 h 31 min.",
    "Floor 30 clears the neighbors. From there up, they take none of this sun.",
  ]
}

test "the recommended floor has what's promised on its darkest day, and the one below doesn't" {
  tab = open_tab("/")
  tab.click("Go to floor 16")
  expect tab.texts(css("#this-floor"))
    == ["Floor 16 meets it. Its darkest day is 18 December, with 4 h 34 min."]
  tab.click("18 December")
  expect tab.texts(css("#day h2")) == ["4 h 34 min of sun on 18 December"]
  tab.click("Down a floor")
  expect tab.texts(css("#day h2")) == ["3 h 43 min of sun on 18 December"]
  expect tab.texts(css("#this-floor strong")) == ["Floor 15 falls short on 23 of 91 days."]
}

test "the floor that clears the neighbors loses nothing to them" {
  tab = open_tab("/")
  tab.click("Floor 30")
  expect tab.texts(css(".shares li")) == ["Direct sun 8 h 44 min"]
}

test "the top floor can be the one that clears the neighbors" {
  tab = open_tab("/")
  (top, expected) = each(
    ("30", "Floor 30 clears the neighbors. From there up, they take none of this sun."),
    ("29", "No floor clears the neighbors. They take some of this sun even from the top."),
  )
  enter(tab, "Top floor", top)
  expect tab.texts(css("#clearance")) == [expected]
}
