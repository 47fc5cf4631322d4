// Steps that the page's tests share.
import json
import test_tabs { BrowserTab, css, open_blank_tab }
import ../rules/site { Window }
import ../rules/study { Study }
import ../rules/wish { Hours }

pub fn open_saved(text: Str) -> BrowserTab {
  tab = open_blank_tab()
  tab.store(:local, "study", text)
  tab.visit("/")
  tab
}

pub fn open_study(study: Study) -> BrowserTab { open_saved(json.encode(study)) }

pub fn enter(tab: BrowserTab, label: Str, text: Str) {
  tab.type(label, text)
  tab.press("enter")
}

pub fn add_window(tab: BrowserTab, window: Window) {
  tab.click("Add a window")
  tab.type("Window name", window.name)
  enter(tab, "Window faces", "{window.facing}")
  enter(tab, "Overhang depth", "{window.balcony.depth}")
  enter(tab, "Overhang width", "{window.balcony.width}")
  enter(tab, "Place direction", "{window.bearing}")
  enter(tab, "Place distance", "{window.distance}")
}

// The first span has to be the whole day still. A thumb can't pass the other, so the second is
// opened out before it's set.
pub fn enter_two_spans(tab: BrowserTab, first: Hours, second: Hours) {
  tab.type("Earliest time", "{first.from}")
  tab.type("Latest time", "{first.to}")
  tab.click("Add a second span")
  tab.type("Second span’s end", "1440")
  tab.type("Second span’s start", "{second.from}")
  tab.type("Second span’s end", "{second.to}")
}

// The cells of the table that compares the windows, row by row.
pub fn compared(tab: BrowserTab) -> List<List<Text>> {
  List.filled_by(tab.count(css("#windows tbody tr")), i => {
    tab.texts(css("#windows tbody tr:nth-child({i + 1}) > *"))
  })
}
