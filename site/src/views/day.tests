// The figures for the example were worked out by a separate program, and not copied from the page.
import test_tabs { css, open_tab, role }

with test_tabs

test "the example's midwinter day is listed period by period, and adds up" {
  tab = open_tab("/")
  expect tab.texts(css("#day h2")) == ["2 h 31 min of sun on 21 December"]
  expect tab.texts(css(".periods li"))
    == ["08:40–10:08 1 h 28 min", "12:05–12:48 43 min", "16:02–16:22 20 min"]
  expect tab.texts(css("#daylight")) == ["8 h 44 min of daylight, 07:38–16:22"]
  expect tab.texts(css(".shares li")) == [
    "Direct sun 2 h 31 min",
    "The Maltings 3 h 14 min",
    "Harbor Tower 1 h 57 min",
    "Quay House 1 h 2 min",
  ]
  expect tab.count(css(".sunny-path")) == 3 and tab.count(css(".shaded-path")) == 3
}

test "at midsummer the wall and the balcony take most of the day" {
  tab = open_tab("/")
  tab.click("21 Jun")
  expect tab.texts(css(".periods li")) == ["15:44–17:45 2 h 1 min"]
  expect tab.texts(css(".shares li"))
    == ["Direct sun 2 h 1 min", "Balcony overhang 6 h 39 min", "Own wall 6 h 36 min"]
}

test "any date can be chosen, and the 31st becomes the last of a shorter month" {
  tab = open_tab("/")
  tab.type("Date, day", "31")
  tab.type("Date, month", "February")
  expect tab.texts(css("#day h2")) == ["7 h 19 min of sun on 29 February"]
  expect tab.value("Date, day") == "29"
}

test "pressing a period moves the sun to its middle" {
  tab = open_tab("/")
  tab.click("08:40–10:08 1 h 28 min")
  expect tab.texts(css(".now strong")) == ["21 Dec, 09:24"]
}

test "a share's bar is its part of the daylight" {
  // That's 194 of 524 minutes.
  style = open_tab("/").attribute(css("[data-tone=building-1] > .bar"), "style") else ""
  expect style.contains("37.02")
}

test "a long name stays on one line while the bars have room, and never squeezes them out" {
  set_time_limit(120s)
  tab = open_tab("/")
  tab.resize(each(1400, 1366), 900)
  tab.click(role(:tab, "Neighbors"))
  tab.type("Name", "Riverside Residences Block G")
  line = tab.bounding_box(css(".shares [data-tone=sunny]")).height
  expect tab.bounding_boxes(css(".shares li")).map(it => it.height) == [line, line, line, line]

  // The Maltings takes 194 of the 524 minutes, and the bars keep a fifth of the list's width.
  tab.type("Name", "W".repeat(40))
  bar = tab.bounding_box(css(".shares [data-tone=building-1] .bar"))
  expect bar.width >= 0.2 * 0.37 * tab.bounding_box(css(".shares")).width
}
