// The figures were worked out by a separate program, and not copied from the page.
import test_tabs { BrowserTab, css, open_tab, role }
import ./steps { answer, enter, enter_two_spans }

with test_tabs

fn open_wish() -> BrowserTab {
  tab = open_tab("/")
  tab.click("Buyer’s wish")
  tab
}

fn answer_and_wish(tab: BrowserTab) -> List<Text> { tab.texts(css(".verdict h2, #wish")) }

test "a smaller wish is met on a lower floor" {
  tab = open_wish()
  enter(tab, "Sun each day", "2.5")
  expect answer_and_wish(tab) == [
    "Floor 12 is the lowest that meets the wish",
    "At least 2 h 30 min of direct sun, on every day from 1 December to 29 February.",
  ]
  enter(tab, "Sun each day", "1.5")
  expect answer(tab) == "Every floor meets the wish"
}

test "a wish isn't a minute less than what was typed" {
  // As floats, 4.1 × 60 is just under 246.
  tab = open_wish()
  enter(tab, "Sun each day", "4.1")
  expect tab.has_text(css("#wish"), "At least 4 h 6 min of")
}

test "a wish is kept in whole minutes, which its field and its message give in hours" {
  tab = open_wish()
  enter(tab, "Sun each day", "4.11")
  expect tab.value("Sun each day") == "4.12"
  expect answer_and_wish(tab) == [
    "Floor 16 is the lowest that meets the wish",
    "At least 4 h 7 min of direct sun, on every day from 1 December to 29 February.",
  ]
  enter(tab, "Sun each day", "25")
  expect tab.texts(role(:alert))
    == ["25 wasn’t used, and 4.12 is still in use. Enter a number from 0.1 to 24."]
}

test "no floor is recommended for summer, when the balcony is what's in the way" {
  tab = open_wish()
  tab.click("Summer")
  expect answer_and_wish(tab) == [
    "No floor meets the wish",
    "At least 4 h of direct sun, on every day from 1 June to 31 August.",
  ]
  expect tab.has_text(css("#clearance"), "The most that any floor gets every day is 2 h 1 min.")
  expect tab.count(css(".go")) == 0 and tab.count(css(".floors .enough")) == 0
}

test "changing one date keeps the season's other one" {
  tab = open_wish()
  tab.type("First day, month", "February")
  expect answer_and_wish(tab) == [
    "Floor 13 is the lowest that meets the wish",
    "At least 4 h of direct sun, on every day from 1 February to 29 February.",
  ]
  expect tab.texts(css("#this-floor strong")) == ["Floor 12 falls short on 3 of 29 days."]
  expect tab.attribute("Winter", "aria-pressed") == "false"

  tab.type("Last day, day", "1")
  expect answer_and_wish(tab)[1] == "At least 4 h of direct sun, on 1 February."
}

test "changing the last day keeps the season's first" {
  tab = open_wish()
  tab.type("Last day, month", "January")
  expect tab.has_text(css("#wish"), "from 1 December to 29 January.")
}

test "a wish for afternoon sun counts only that, and is boxed on the chart" {
  tab = open_wish()
  enter(tab, "Sun each day", "2")
  tab.type("Earliest time", "780")
  expect answer_and_wish(tab) == [
    "Floor 18 is the lowest that meets the wish",
    "At least 2 h of direct sun between 13:00 and 24:00, on every day from 1 December to 29 February.",
  ]
  expect tab.texts(css("#this-floor")) == [
    "Floor 12 falls short on 81 of 91 days. Its darkest day is 18 December, with 20 min in those hours.",
  ]
  expect tab.attribute(css(".wished-hours[x='335']"), "y") == "780"
  expect tab.count(css(".wished-amount")) == 0
}

test "when no floor will do, the most that any gets is said to be within the wish's hours" {
  // The top floor has 8 h 44 min of sun at midwinter, but the sun sets at 16:22.
  tab = open_wish()
  tab.type("Earliest time", "780")
  expect answer(tab) == "No floor meets the wish"
  expect tab.has_text(css("#clearance"), "any floor gets every day is 3 h 22 min in those hours.")
}

test "hours that are too short are pointed out, and they can't shrink to nothing" {
  tab = open_wish()
  tab.type("Earliest time", "720")
  tab.type("Latest time", "780")
  expect tab.texts(role(:alert)) == ["4 h of sun can’t fit in those hours."]
  tab.type("Latest time", "720")
  expect tab.texts(css("output")) == ["from 12:00 to 13:00"]
  expect tab.value("Latest time") == "780"
}

test "a second span starts at the other end of the day, and the focus follows it in and out" {
  tab = open_wish()
  (from, added) = each(("690", "from 15:00 to 18:00"), ("720", "from 07:00 to 09:30"))
  tab.type("Earliest time", from)
  expect tab.count("Remove the first span") == 0
  tab.click("Add a second span")
  expect tab.texts(css("output"))[1] == added and tab.is_focused("Second span’s start")
  expect tab.count("Add a second span") == 0
  tab.click("Remove the second span")
  expect tab.count(css("output")) == 1 and tab.is_focused("Add a second span")
}

test "a second span is set in half hours, and can't shrink to nothing" {
  tab = open_wish()
  tab.click("Add a second span")
  tab.press("right")
  tab.type("Second span’s end", "930")
  expect tab.texts(css("output")) == ["at any time of day", "from 15:30 to 18:00"]
  expect tab.value("Second span’s end") == "1080"
}

test "hours that are in both spans only make room for the sun once" {
  tab = open_wish()
  enter_two_spans(tab, Hours { from: 600, to: 780 }, Hours { from: 660, to: 840 })
  expect tab.count(role(:alert)) == 0
  tab.type("Second span’s end", "810")
  expect tab.texts(role(:alert)) == ["4 h of sun can’t fit in those hours."]
}
