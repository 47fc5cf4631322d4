// Apartments with several windows. The figures are the owner's.
import test_tabs { BrowserTab, css, open_tab, role }
import ./rules/samples { kitchen, spire_site, study_window, with_window }
import ./rules/site { Balcony, Window }
import ./rules/study { Study, example }
import ./rules/wish { Wish }
import ./views/steps { add_window, answer, compared, enter, open_copied_link, open_study }

with test_tabs

fn periods(tab: BrowserTab) -> List<Text> { tab.texts(css(".periods strong")) }
fn shares(tab: BrowserTab) -> List<Text> { tab.texts(css(".shares li")) }

fn expect_kitchen(tab: BrowserTab) {
  expect answer(tab) == "Floor 15 is the lowest that meets the wish"
  expect tab.texts(css("#this-floor strong")) == ["Floor 12 falls short on 52 of 91 days."]
  expect periods(tab) == ["08:40–10:28", "12:05–13:01", "16:02–16:22"]
  expect shares(tab) == [
    "Direct sun 3 h 4 min",
    "The Maltings 3 h 1 min",
    "Harbor Tower 1 h 37 min",
    "Quay House 1 h 2 min",
  ]
  expect compared(tab) == [
    ["Window 1", "08:40–10:08, 12:05–12:48, 16:02–16:22", "2 h 31 min", "Floor 16"],
    ["Kitchen", "08:46–10:28, 12:19–13:01", "2 h 24 min", "Floor 29"],
    ["Whole apartment", "08:40–10:28, 12:05–13:01, 16:02–16:22", "3 h 4 min", "Floor 15"],
  ]
}

test "a kitchen adds less than its own sun, also after a reload and from a link" {
  set_time_limit(120s)
  tab = open_tab("/")
  add_window(tab, kitchen)
  expect_kitchen(tab)
  tab.reload()
  expect_kitchen(tab)
  expect_kitchen(open_copied_link(tab))
}

test "two windows together meet the wish far below where either does alone" {
  set_time_limit(120s)
  tab = open_tab("/")
  add_window(tab, study_window)
  expect answer(tab) == "Floor 10 is the lowest that meets the wish"
  expect compared(tab).map(row => row[3]) == ["Floor 16", "Floor 15", "Floor 10"]
  expect periods(tab) == ["08:21–10:08", "11:15–11:26", "12:05–12:48", "14:38–16:22"]
  expect shares(tab)[1..]
    == ["The Maltings 1 h 50 min", "Harbor Tower 1 h 46 min", "Quay House 43 min"]
}

test "a bedroom brings the summer's evening sun, and an open top floor loses none to an overhang" {
  set_time_limit(120s)
  tab = open_tab("/")
  tab.click(role(:tab, "Buyer’s wish"))
  tab.click("Summer")
  tab.click(role(:tab, "Apartment"))
  add_window(tab, Window {
    ..study_window,
    name: "Bedroom",
    facing: 285,
    bearing: 330,
    distance: 6.0,
  })

  expect answer(tab) == "Floor 5 is the lowest that meets the wish"
  expect tab.texts(css("#clearance strong")) == ["Floor 17 clears the neighbors."]
  expect compared(tab).map(row => row[3]) == ["No floor", "Floor 17", "Floor 5"]

  enter(tab, "Floor", "31")
  expect tab.has_text(css("#day h2"), "on 21 June") and periods(tab) == ["14:41–19:38"]
  expect shares(tab)[1..] == ["Balcony overhang 5 h 36 min", "Own wall 4 h 43 min"]
  tab.click("Top floor has an overhang")
  enter(tab, "Floor", "32")
  expect periods(tab) == ["09:05–19:38"] and shares(tab)[1..] == ["Own wall 4 h 43 min"]
}

test "a window with no overhang sees a spire that the first one's overhang hides" {
  set_time_limit(120s)
  wish = Wish { ..example.wish, season: :summer }
  tab = open_study(Study { site: spire_site, floor: 10, wish })
  verdict = css(".verdict h2, #clearance strong")
  expect tab.texts(verdict) == ["No floor meets the wish", "Every floor clears the neighbors."]
  add_window(tab, Window { name: "Open", facing: 180, balcony: Balcony { depth: 0.0, width: 4.0 } })
  expect tab.texts(verdict) == ["Every floor meets the wish", "No floor clears the neighbors."]
  expect periods(tab) == ["07:48–11:39", "12:21–16:12"]
  expect shares(tab)[1..] == ["Own wall 6 h 52 min", "Spire 42 min"]
}

test "four windows that are alike get the sun of one, under four names" {
  set_time_limit(120s)
  tab = open_tab("/")
  for name in ["Window 2", "Bay", "Bay"] {
    add_window(tab, Window { ..example.site.windows[0], name })
  }

  expect tab.is_disabled("Add a window")
  expect tab.texts(css(".verdict h2, #day h2, #year h2")) == [
    "Floor 16 is the lowest that meets the wish",
    "2 h 31 min of sun on 21 December",
    "1,659 h of sun a year on floor 12, at any window",
  ]
  expect compared(tab).map(row => row[0])
    == ["Window 1", "Window 2", "Bay (3)", "Bay (4)", "Whole apartment"]
  expect compared(tab).all(row => row[2] == "2 h 31 min")
}

test "a window within a neighbor is warned of, and has sun only above that roof" {
  set_time_limit(120s)
  tab = open_tab("/")
  add_window(tab, Window { ..study_window, name: "Window 2", bearing: 128, distance: 50.0 })
  warning = "Window 2 is within Quay House, so it has no sun until it’s above the roof."
  expect tab.texts(role(:alert)) == [warning] and tab.texts(css(".hint.danger")) == [warning]
  enter(tab, "Floor", "14")
  expect compared(tab)[1] == ["Window 2", "None", "0 min", "Floor 15"]
  expect tab.texts(css(".now span")) == ["Behind Quay House"]
  enter(tab, "Floor", "15")
  expect compared(tab)[1][1] == "07:38–12:36, 15:52–16:08"
  expect answer(tab) == "Floor 15 is the lowest that meets the wish"
  expect tab.texts(role(:alert)) == [warning]

  enter(tab, "Place distance", "47")
  expect tab.count(role(:alert)) == 0 and tab.count(css(".hint.danger")) == 0
}

test "a window within two neighbors is warned of both, and has to be above the higher" {
  set_time_limit(120s)
  tab = open_tab("/")
  tab.click(role(:tab, "Neighbors"))
  tab.click(role(:button, "Beacon Point"))
  enter(tab, "Direction", "128")
  enter(tab, "Distance", "45")
  tab.click(role(:tab, "Apartment"))
  add_window(tab, Window { ..study_window, name: "Window 2", bearing: 128, distance: 50.0 })
  expect tab.texts(role(:alert)) == [
    "Window 2 is within Quay House and Beacon Point, so it has no sun until it’s above the roof.",
  ]
  expect compared(tab).map(row => row[3]) == ["Floor 19", "Floor 30", "Floor 19"]
}

test "the page says that its answers are the apartment's, only if there are several windows" {
  tab = open_tab("/")
  headings = css(".ladder > p, #day .halves > :first-child h3, #year h2, #months h2")
  expect tab.count(css("#scope, #windows")) == 0
  expect tab.texts(headings).count(it => it.contains("at any window")) == 0
  tab.click("Add a window")
  expect tab.texts(css("#scope"))
    == ["This is for the whole apartment, and counts sun at any of its 2 windows."]
  expect tab.texts(headings).count(it => it.contains("at any window")) == 4
}

test "a printout has the table, each window's entries, and any warning" {
  set_time_limit(120s)
  inside = Window { ..study_window, bearing: 128, distance: 50.0 }
  tab = open_study(Study {
    ..example,
    site: with_window(with_window(example.site, kitchen), inside),
  })

  tab.set_printing(true)
  expect ["#windows table", ".misplaced", ".viewpoint h3"].all(it => tab.is_visible(css(it)))
  expect tab.texts(css(".measurements p"))[..4] == [
    "Latitude 43.7°. Floor 12 of 32, at 3 m each. The top floor has the overhangs too. Places and neighbors are measured from Window 1.",
    "Window 1: facing 195°, with an overhang 1.2 m deep and 4 m wide.",
    "Kitchen: 6 m away at 60°, facing 105°, with an overhang 0 m deep and 4 m wide.",
    "Study: 50 m away at 128°, facing 195°, with an overhang 1.2 m deep and 4 m wide.",
  ]
}
