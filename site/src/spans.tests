// Wishes with two spans of hours. The figures are the owner's.
import test_tabs { BrowserTab, css, open_tab, role }
import ./rules/samples { study_window }
import ./rules/wish { Hours }
import ./views/steps {
  add_window, answer, compared, enter, enter_two_spans, link_to, open_copied_link, open_saved,
}

with test_tabs

const morning = Hours { from: 7 * 60, to: 9 * 60 + 30 }
const afternoon = Hours { from: 15 * 60, to: 18 * 60 }

const sentence = "At least 2 h of direct sun in all, between 07:00 and 09:30 and between 15:00 and 18:00, on every day from 1 December to 29 February."

fn open_wish(first: Hours, second: Hours) -> BrowserTab {
  tab = open_tab("/")
  tab.click(role(:tab, "Buyer’s wish"))
  enter(tab, "Sun each day", "2")
  enter_two_spans(tab, first, second)
  tab
}

fn expect_floor_15(tab: BrowserTab) {
  expect tab.texts(css(".verdict h2, #wish, #this-floor, #clearance strong, #day h2, #year h2"))
    == [
      "Floor 15 is the lowest that meets the wish",
      sentence,
      "Floor 12 falls short on 52 of 91 days. Its darkest day is 18 December, with 1 h 10 min in those hours.",
      "Floor 30 clears the neighbors.",
      "2 h 31 min of sun on 21 December",
      "1,659 h of sun a year on floor 12",
    ]
}

test "sun before work and after it needs floor 15, in either order, after a reload and from a link" {
  set_time_limit(120s)
  (first, second) = each((morning, afternoon), (afternoon, morning))
  tab = open_wish(first, second)
  expect_floor_15(tab)
  tab.reload()
  expect_floor_15(tab)
  expect_floor_15(open_copied_link(tab))
}

test "a printout gives both spans" {
  set_time_limit(120s)
  tab = open_wish(morning, afternoon)
  tab.set_printing(true)
  expect tab.is_visible(sentence) and not tab.is_visible(css("aside"))
}

test "without the afternoon no floor will do, whichever span that was" {
  set_time_limit(120s)
  (first, second, which) = each((morning, afternoon, "second"), (afternoon, morning, "first"))
  tab = open_wish(first, second)
  tab.click("Remove the {which} span")
  expect tab.texts(css(".verdict h2, #wish, #this-floor strong, #clearance")) == [
    "No floor meets the wish",
    "At least 2 h of direct sun between 07:00 and 09:30, on every day from 1 December to 29 February.",
    "Floor 12 falls short on 71 of 91 days.",
    "Floor 15 clears the neighbors. The most that any floor gets every day is 1 h 52 min in those hours.",
  ]
  expect (tab.value("Earliest time"), tab.value("Latest time")) == ("420", "570")
}

test "a tower that only takes the midday sun isn't among the reasons" {
  set_time_limit(120s)
  tab = open_wish(morning, afternoon)
  tab.click(role(:tab, "Apartment"))
  enter(tab, "Top floor", "14")
  expect tab.texts(css(".verdict h2, #clearance, #cause")) == [
    "No floor meets the wish",
    "No floor clears the neighbors. The most that any floor gets every day is 1 h 57 min in those hours.",
    "The darkest day on floor 14, the top, is 20 December. In those hours, The Maltings takes 1 h 2 min, Quay House takes 15 min.",
  ]
}

test "a larger wish needs a higher floor, then more daylight, and then more hours" {
  set_time_limit(120s)
  tab = open_wish(morning, afternoon)
  enter(tab, "Sun each day", "3")
  expect answer(tab) == "Floor 21 is the lowest that meets the wish"
  enter(tab, "Sun each day", "4")
  expect answer(tab) == "No floor meets the wish"
  expect tab.texts(css("#cause")) == [
    "The darkest day on floor 32, the top, is 17 December. It has 3 h 14 min of daylight in those hours, less than the 4 h that’s wished for.",
  ]
  enter(tab, "Sun each day", "5.5")
  expect tab.count(role(:alert)) == 0
  enter(tab, "Sun each day", "5.75")
  expect tab.texts(role(:alert)) == ["5 h 45 min of sun can’t fit in those hours."]
}

test "the table of windows counts both spans" {
  set_time_limit(120s)
  tab = open_wish(morning, afternoon)
  tab.click(role(:tab, "Apartment"))
  add_window(tab, study_window)
  expect answer(tab) == "Every floor meets the wish"
  expect compared(tab).map(row => row[3]) == ["Floor 15", "Floor 12", "Floor 1"]
}

// The last build with one span wrote this, for 2 h from 07:00 to 18:00.
const one_span_study = """
  \{"site":\{"stet_version":2,"latitude":43.7,"floors":32,"floor_height":3,"has_top_overhang":true,
  "windows":[
  \{"name":"Window 1","facing":195,"balcony":\{"depth":1.2,"width":4},"bearing":0,"distance":0}],
  "buildings":[
  \{"name":"Harbor Tower","bearing":168,"distance":62,"width":30,"depth":26,"height":112,"rotation":15},
  \{"name":"The Maltings","bearing":212,"distance":55,"width":44,"depth":20,"height":64,"rotation":15},
  \{"name":"Quay House","bearing":128,"distance":48,"width":28,"depth":24,"height":42,"rotation":15},
  \{"name":"Beacon Point","bearing":254,"distance":84,"width":26,"depth":26,"height":88,"rotation":15}]},
  "floor":12,"wish":\{"minutes":120,"hours":\{"from":420,"to":1080},"season":"winter",
  "dates":\{"first":305,"last":90}}}
  """

test "a link or a saved study from before there were two spans has one, and its answer" {
  tab = if each(true, false) {
    open_tab(link_to(one_span_study))
  } else {
    open_saved(one_span_study)
  }

  tab.click(role(:tab, "Buyer’s wish"))
  expect tab.texts(css("output")) == ["from 07:00 to 18:00"]
  expect answer(tab) == "Floor 11 is the lowest that meets the wish"
}
