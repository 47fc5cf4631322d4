// Steps that the page's tests share.
import test_tabs { BrowserTab }

pub fn enter(tab: BrowserTab, label: Str, text: Str) {
  tab.type(label, text)
  tab.press("enter")
}
