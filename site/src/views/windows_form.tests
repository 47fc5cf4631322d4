import json
import test_tabs { BrowserTab, css, open_tab, role }
import ../rules/samples { kitchen, study_window, with_window }
import ../rules/study { Study, example }
import ./steps { add_window, enter, open_study }

with test_tabs

const three = Study {
  ..example,
  site: with_window(with_window(example.site, kitchen), study_window),
}

fn names(tab: BrowserTab) -> List<Text> { tab.texts(css(".windows [aria-pressed] span")) }

test "windows that are typed in are saved as they were entered, and nothing else changes" {
  set_time_limit(120s)
  tab = open_tab("/")
  add_window(tab, kitchen)
  add_window(tab, study_window)
  expect tab.stored(:local, "study") == json.encode(three)
  tab.reload()
  expect names(tab) == ["Window 1", "Kitchen", "Study"]
}

test "a new window has the next name, the usual overhang and a side of its own" {
  tab = open_tab("/")
  enter(tab, "Overhang depth", "3")
  for (name, facing) in [("Window 2", "285"), ("Window 3", "105"), ("Window 4", "15")] {
    tab.click("Add a window")
    labels = ["Window name", "Window faces", "Overhang depth", "Overhang width", "Place distance"]
    expect labels.map(it => tab.value(it)) == [name, facing, "1.2", "4", "0"]
  }

  expect tab.is_disabled("Add a window")
}

test "the first window has no place, and can't be removed" {
  tab = open_study(three)
  for (name, count) in [("Kitchen", 1), ("Window 1", 0)] {
    tab.click(role(:button, name))
    expect tab.count("Remove {name}") == count and tab.count("Place distance") == count
  }
}

test "a place that's too far is refused, with the usual message" {
  tab = open_study(three)
  tab.click(role(:button, "Kitchen"))
  enter(tab, "Place distance", "51")
  expect tab.texts(role(:alert))
    == ["51 wasn’t used, and 6 is still in use. Enter a number from 0 to 50."]
  expect tab.stored(:local, "study") == json.encode(three)
}

test "a number that's left unfinished goes to the window that it was typed for" {
  tab = open_study(three)
  tab.type("Window faces", "20")
  tab.click(role(:button, "Kitchen"))
  expect tab.value("Window faces") == "105"
  tab.click(role(:button, "Window 1"))
  expect tab.value("Window faces") == "20"
}

test "a double click removes only one window, and Undo puts it back where it was in the list" {
  set_time_limit(120s)
  tab = open_study(three)
  tab.click(role(:button, "Kitchen"))
  tab.double_click("Remove Kitchen")
  expect names(tab) == ["Window 1", "Study"]
  tab.click("Undo")
  expect tab.stored(:local, "study") == json.encode(three)
}

test "Undo can't bring back a fifth window" {
  tab = open_study(three)
  tab.click(role(:button, "Kitchen"))
  tab.click("Remove Kitchen")
  for _ in 0..2 { tab.click("Add a window") }
  tab.click("Undo")
  expect tab.is_visible("There’s only room for 4 windows.")
  expect names(tab) == ["Window 1", "Study", "Window 3", "Window 4"]
}

test "a removed window can't be put into another study" {
  (tab, is_same_tab) = (open_study(three), each(true, false))
  tab.click(role(:button, "Kitchen"))
  tab.click("Remove Kitchen")
  expect tab.is_visible("Removed Kitchen.")
  (if is_same_tab { tab } else { open_tab("/") }).click("Start over")
  expect not tab.is_visible("Removed Kitchen.") and tab.value("Window name") == "Window 1"
}

// Whether the target is all on the screen, and hasn't been scrolled out of the fields' panel.
fn is_in_sight(tab: BrowserTab, target: Str, screen_height: Int) -> Bool {
  (box, panel) = (tab.bounding_box(target), tab.bounding_box(css("aside")))
  max(panel.y, 0.0) <= box.y
    and box.y + box.height <= min(panel.y + panel.height, F64(screen_height))
}

test "on a small laptop, the plan stays in sight while a window's place is entered" {
  set_time_limit(120s)
  (tab, plan) = (open_tab("/"), css(".plan"))
  height = each(768, 625)  // The second is what a browser's own bars leave of that screen.
  tab.resize(1366, height)
  for _ in 0..each(1, 3) { tab.click("Add a window") }
  window = css(".plan .chosen")
  before = tab.attribute(css(".plan .chosen > g"), "transform")
  enter(tab, "Place distance", "20")
  expect tab.attribute(css(".plan .chosen > g"), "transform") != before
  expect [plan, window, "Place distance"].all(it => is_in_sight(tab, it, height))
  expect not tab.bounding_box("Place distance").overlaps(tab.bounding_box(plan))

  // On the way back up, the plan doesn't cover the field that has the focus.
  for _ in 0..50 {
    if tab.is_focused("Latitude") { break }
    tab.press("shift+tab")
    expect not tab.bounding_box(css(":focus")).overlaps(tab.bounding_box(plan))
  }

  expect tab.is_focused("Latitude")
}
