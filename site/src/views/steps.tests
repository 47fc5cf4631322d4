// Steps that the page's tests share.
import json
import test_tabs { BrowserTab, open_blank_tab }
import ../rules/study { Study }

pub fn open_saved(text: Str) -> BrowserTab {
  tab = open_blank_tab()
  tab.store(:local, "study", text)
  tab.visit("/")
  tab
}

pub fn open_study(study: Study) -> BrowserTab { open_saved(json.encode(study)) }

pub fn enter(tab: BrowserTab, label: Str, text: Str) {
  tab.type(label, text)
  tab.press("enter")
}
