// The figures for the example were worked out by a separate program, and not copied from the page.
import test_tabs { css, open_tab }
import ./steps { outline }

with test_tabs

test "the chart shades each day's periods in the color of what blocks them" {
  tab = open_tab("/")
  expect outline(tab, ".region[data-tone=sunny]")
    .contains("M355,520h1V608h-1ZM355,725h1V768h-1ZM355,962h1V982h-1ZM356,")
  expect outline(tab, ".region[data-tone=building-0]").contains("M355,608h1V725h-1Z")
  expect outline(tab, ".region[data-tone=balcony]").contains("M172,545h1V944h-1Z")
  expect tab.texts(css(".legend [data-tone=building-0]")) == ["Harbor Tower"]
}

test "the graph has each day's sun, with the wish drawn across the winter" {
  tab = open_tab("/")

  // The graph is 16 hours high, and 21 December has 151 of its 524 minutes.
  expect outline(tab, ".sunlight").split('V').list()[356] == "{960 - 151}h1"
  expect outline(tab, ".daylight").split('V').list()[356] == "{960 - 524}h1"
  expect outline(tab, ".wished-amount:nth-last-of-type(3)") == "M0,720H60"
  expect outline(tab, ".wished-amount:nth-last-of-type(2)") == "M335,720H366"
}

test "the wish's box covers each day of the winter, on both sides of New Year" {
  tab = open_tab("/")
  expect tab.count(css(".wished-hours")) == 2
  expect tab.attribute(css(".wished-hours[x='0']"), "width") == "60"
  expect tab.attribute(css(".wished-hours[x='335']"), "width") == "31"
}

test "pressing the chart chooses that date and time" {
  tab = open_tab("/")

  // The chart begins at 04:00, and a pixel is about three minutes.
  tab.point_at(css(".shading"), 172.5, 12.5 * 60.0)
  tab.pointer_down()
  tab.pointer_up()
  expect tab.texts(css("#day h2")) == ["2 h 1 min of sun on 21 June"]
  expect ((tab.value("Solar time").to_int() else 0) - 990).abs() <= 3
}

test "the year's totals are those of the floor that's shown" {
  tab = open_tab("/")
  expect tab.texts(css("#year h2")) == ["1,659 h of sun a year on floor 12"]
  expect tab.has_text(css("#year header"), "Out of 4,408 h of daylight.")
}

test "the axes' labels are level with what they measure" {
  tab = open_tab("/")

  // The chart runs from 04:00 down to 20:00, and the graph from 16 h down to 0 h.
  for label in ["08:00", "12 h"] {
    expect (tab.attribute(css(".tick", text: label), "style") else "").contains("25%")
  }
}
