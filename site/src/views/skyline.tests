import test_tabs { css, open_tab }

with test_tabs

test "the skyline names the neighbors, and the directions from left to right" {
  tab = open_tab("/")
  expect tab.texts(css(".skyline .name"))
    == ["Beacon Point", "Harbor Tower", "The Maltings", "Quay House"]
  expect tab.texts(css(".skyline .bearing")) == ["SE", "S", "SW", "W"]
}
