// Steps that the page's tests share.
import codec
import json
import test_tabs { BrowserTab, css, open_blank_tab, open_tab }
import ../drawing/path { Spot }
import ../drawing/shapes { number }
import ../rules/site { Window }
import ../rules/study { Study }
import ../rules/wish { Hours }

pub fn open_saved(text: Str) -> BrowserTab {
  tab = open_blank_tab()
  tab.store(:local, "study", text)
  tab.visit("/")
  tab
}

pub fn open_study(study: Study) -> BrowserTab { open_saved(json.encode(study)) }

pub fn link_to(study_json: Str) -> Text { "/#study={codec.base64_url(study_json)}" }

// Copies this tab's link, and opens it in a browser that has nothing saved.
pub fn open_copied_link(tab: BrowserTab) -> BrowserTab {
  tab.click("Copy link")
  fragment = (tab.copied() else "").cut('#').1 else panic("no link was copied")
  open_tab("/#{fragment}", browser: "phone")
}

pub fn enter(tab: BrowserTab, label: Str, text: Str) {
  tab.type(label, text)
  tab.press("enter")
}

pub fn add_window(tab: BrowserTab, window: Window) {
  tab.click("Add a window")
  tab.type("Window name", window.name)
  enter(tab, "Window faces", "{window.facing}")
  enter(tab, "Overhang depth", "{window.balcony.depth}")
  enter(tab, "Overhang width", "{window.balcony.width}")
  enter(tab, "Place direction", "{window.bearing}")
  enter(tab, "Place distance", "{window.distance}")
}

// The first span has to be the whole day still. A thumb can't pass the other, so the second is
// opened out before it's set.
pub fn enter_two_spans(tab: BrowserTab, first: Hours, second: Hours) {
  tab.type("Earliest time", "{first.from}")
  tab.type("Latest time", "{first.to}")
  tab.click("Add a second span")
  tab.type("Second span’s end", "1440")
  tab.type("Second span’s start", "{second.from}")
  tab.type("Second span’s end", "{second.to}")
}

// Presses the mouse at the first of these spots on the plan, and lets go at the last.
pub fn drag_on_plan(tab: BrowserTab, way: [Spot]) {
  tab.point_at(css(".plan"), way[0].x, way[0].y)
  tab.pointer_down()
  for spot in way[1..] { tab.point_at(css(".plan"), spot.x, spot.y) }
  tab.pointer_up()
}

// What the toasts say, newest first.
pub fn notices(tab: BrowserTab) -> List<Text> { tab.texts(css("[data-kind] > :first-child")) }

pub const newest_undo = css("[data-kind]:first-child button", text: "Undo")
pub const oldest_undo = css("[data-kind]:last-child button", text: "Undo")

// The shape of a path in a picture. It's empty if that isn't drawn.
pub fn outline(tab: BrowserTab, selector: Str) -> Text {
  if tab.count(css(selector)) == 0 { "" } else { tab.attribute(css(selector), "d") else "" }
}

// The cells of the table that compares the windows, row by row.
pub fn compared(tab: BrowserTab) -> List<List<Text>> {
  List.filled_by(tab.count(css("#windows tbody tr")), i => {
    tab.texts(css("#windows tbody tr:nth-child({i + 1}) > *"))
  })
}

// The example, on a touch screen.
pub fn open_phone() -> BrowserTab {
  tab = open_blank_tab()
  tab.add_touch_screen()
  tab.resize(390, 800)
  tab.visit("/")
  tab
}

// The steps measure a picture by its viewBox, and anything else in pixels.
pub fn size_in_own_units(tab: BrowserTab, target: Str) -> (F64, F64) {
  box = tab.bounding_box(target)
  view_box = tab.attribute(target, "viewBox") else return (box.width, box.height)
  numbers = view_box.words().list().map(it => number(it))
  (numbers[2], numbers[3])
}

// Puts a finger on the middle of the target's height, a share of the way across. It then goes
// through `way`, which is in pixels from there, and lifts. Returns how far the page scrolled.
pub fn touch(tab: BrowserTab, target: Str, across: F64, way: [(F64, F64)] = []) -> F64 {
  // This leaves room on the screen for the finger to move.
  tab.scroll_by(target, 0.0, 0.0)
  tab.scroll_by(target, 0.0, tab.bounding_box(target).y - 350.0)
  box = tab.bounding_box(target)
  (width, height) = size_in_own_units(tab, target)
  tab.finger_down(target, across * width, height / 2.0)
  top = tab.bounding_box(target).y
  for (right, down) in way {
    scrolled = top - tab.bounding_box(target).y
    tab.finger_move(
      target,
      (across + right / box.width) * width,
      (0.5 + (down + scrolled) / box.height) * height,
    )
  }

  tab.finger_up()
  top - tab.bounding_box(target).y
}

pub fn swipe_up(tab: BrowserTab, target: Str, across: F64) {
  expect touch(tab, target, across, way: [(0.0, -200.0)]) > 100.0
}

pub fn tap(tab: BrowserTab, target: Str, across: F64) { _ = touch(tab, target, across) }

pub fn answer(tab: BrowserTab) -> Text { tab.texts(css(".verdict h2")).join("") }

// The floor, the day and the time that the page is on.
pub fn moment(tab: BrowserTab) -> Text { tab.texts(css(".stepper strong, .now strong")).join(", ") }

// These are read off the page, so that a new slider is tried too.
pub fn sliders(tab: BrowserTab) -> List<Text> {
  labels = tab.screen().split('<').list()[1..].map(field => "{field.cut(':').0}")
  found = labels.filter(label => tab.attribute(label, "type") == "range")
  expect found.size == tab.count(css("input[type=range]"))
  found
}
