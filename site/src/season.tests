// The day that's shown follows the season.
import json
import test_tabs { BrowserTab, css, open_tab, role }
import ./rules/calendar { DateRange }
import ./rules/study { Study, example }
import ./rules/wish { Wish }
import ./views/steps { enter, link_to, open_study }

with test_tabs

const summer = Study { ..example, wish: Wish { ..example.wish, season: :summer } }

fn day_shown(tab: BrowserTab) -> Text { tab.texts(css(".now strong"))[0].cut(',').0 }

fn choose_day(tab: BrowserTab, date: Str, month: Str) {
  tab.type("Date, month", month)
  tab.type("Date, day", date)
}

test "crossing the equator moves the day to the new winter, and other latitudes leave it" {
  tab = open_tab("/")
  enter(tab, "Latitude", "-33.9")
  expect day_shown(tab) == "21 Jun"
  choose_day(tab, "4", "July")
  enter(tab, "Latitude", "-35")
  expect day_shown(tab) == "4 Jul"
  tab.reload()
  expect day_shown(tab) == "21 Jun"
  enter(tab, "Latitude", "0")
  expect day_shown(tab) == "21 Dec"
}

test "choosing a season, even the same one, moves only a day that's outside it" {
  set_time_limit(120s)
  tab = open_tab("/")
  tab.click(role(:tab, "Buyer’s wish"))
  for (season, expected) in [
    ("Winter", "21 Dec"),
    ("Spring", "21 Mar"),
    ("Summer", "4 Jul"),
    ("Autumn", "21 Sep"),
    ("All year", "4 Jul"),
  ] {
    choose_day(tab, "4", "July")
    tab.click(season)
    expect day_shown(tab) == expected
  }
}

test "other entries leave a day that's outside the season, here or in another tab" {
  (tab, other) = (open_tab("/"), open_tab("/"))
  choose_day(tab, "4", "July")
  enter(tab, "Latitude", "0")
  enter(other, "Floor", "3")
  expect day_shown(tab) == "4 Jul"
  other.click(role(:tab, "Buyer’s wish"))
  other.click("Spring")
  expect day_shown(tab) == "21 Mar"
}

test "a study opens on a day of its season, from storage, a link, a fresh start or its Undo" {
  tab = open_study(summer)
  expect day_shown(tab) == "21 Jun"
  tab.click("Start over")
  expect day_shown(tab) == "21 Dec"
  tab.click("Undo")
  expect day_shown(tab) == "21 Jun"
  expect day_shown(open_tab(link_to(json.encode(summer)), browser: "phone")) == "21 Jun"
}

test "a fresh start goes back to the season, even if the entries were the example's" {
  tab = open_tab("/")
  if each(false, true) { enter(tab, "Floor", "3") }
  choose_day(tab, "4", "July")
  tab.click("Start over")
  expect day_shown(tab) == "21 Dec"
}

test "chosen dates leave the day alone" {
  wish = Wish { ..example.wish, season: :dates, dates: DateRange { first: 100, last: 120 } }
  tab = open_study(Study { ..example, wish })
  enter(tab, "Latitude", "-33.9")
  tab.click(role(:tab, "Buyer’s wish"))
  tab.type("Last day, month", "May")
  expect day_shown(tab) == "21 Dec"
}
