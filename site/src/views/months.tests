// The figures for the example were worked out by a separate program, and not copied from the page.
import test_tabs { BrowserTab, css, open_tab }

with test_tabs

fn row(tab: BrowserTab, number: Int) -> List<Text> {
  tab.texts(css("#months tbody tr:nth-child({number}) > *"))
}

test "each month has its own figures" {
  tab = open_tab("/")
  expect row(tab, 2)
    == ["February", "5 h 47 min", "3 h 49 min", "7 h 19 min", "168 h", "The Maltings"]
  expect row(tab, 9) == ["September", "7 h 15 min", "6 h 58 min", "7 h 33 min", "218 h", "Own wall"]
  expect row(tab, 12)
    == ["December", "2 h 37 min", "2 h 31 min", "2 h 54 min", "81 h", "The Maltings"]
}

test "sorting finds that the balcony makes June the darkest month" {
  tab = open_tab("/")
  tab.click(css("#months th button", text: "Average day"))
  expect row(tab, 1) == ["June", "2 h 3 min", "2 h 1 min", "2 h 10 min", "62 h", "Balcony overhang"]
}
