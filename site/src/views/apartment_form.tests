// The figures were worked out by a separate program, and not copied from the page.
import test_tabs { css, open_tab, role }
import ./steps { enter }

with test_tabs

test "each field changes the day's sun as it should" {
  tab = open_tab("/")
  tab.click("21 Mar")
  (label, text, expected) = each(
    ("Latitude", "55", "7 h 26 min"),
    ("Window faces", "120", "4 h 45 min"),
    ("Floor", "3", "4 h"),
    ("Floor to floor", "2.5", "5 h 38 min"),
    ("Overhang depth", "2.5", "3 h 31 min"),
  )
  enter(tab, label, text)
  expect tab.texts(css("#day h2")) == ["{expected} of sun on 21 March"]
}

test "a narrow overhang lets the summer sun in at its sides" {
  tab = open_tab("/")
  tab.click("21 Jun")
  enter(tab, "Overhang width", "1")
  expect tab.texts(css("#day h2")) == ["6 h 30 min of sun on 21 June"]
}

test "south of the equator, winter is in June and the sun is behind a south wall" {
  tab = open_tab("/")
  enter(tab, "Latitude", "-33.9")
  expect tab.has_text(css("#wish"), "from 1 June to 31 August")
  expect tab.texts(css(".verdict h2")) == ["No floor meets the wish"]
  expect tab.has_text(css("#clearance"), "The most that any floor gets every day is 0 min.")
}

test "a shorter building brings the floor down with it, and has no floor to recommend" {
  tab = open_tab("/")
  enter(tab, "Top floor", "8")
  expect tab.value("Floor") == "8"
  expect tab.texts(css(".verdict h2")) == ["No floor meets the wish"]
  expect tab.texts(css("#clearance"))
    == ["No floor clears the neighbors. The most that any floor gets every day is 1 h 41 min."]
}

test "the floor doesn't go back up when the building gets taller again" {
  tab = open_tab("/")
  enter(tab, "Floor", "30")
  enter(tab, "Top floor", "27")
  enter(tab, "Top floor", "32")
  expect tab.value("Floor") == "27"
  expect tab.texts(css("#this-floor"))
    == ["Floor 27 meets it. Its darkest day is 17 December, with 6 h 51 min."]
}

test "a number that's half typed changes nothing" {
  tab = open_tab("/")
  tab.type("Top floor", "4")
  tab.type("Top floor", "40")
  tab.press("enter")
  expect tab.value("Floor") == "12"
}

test "a number that's out of range is refused, with the reason, until it's mended" {
  tab = open_tab("/")
  typed = each("33", "0", "2.5")
  enter(tab, "Floor", typed)
  expect tab.texts(role(:alert))
    == ["{typed} wasn’t used, and 12 is still in use. Enter a whole number from 1 to 32."]
  expect tab.value("Floor") == "12"
  tab.click("Up a floor")
  expect tab.count(role(:alert)) == 0
}

test "a blank or a word leaves the answer as it was" {
  tab = open_tab("/")
  enter(tab, "Latitude", each("", "north"))
  tab.focus("Floor")
  expect tab.value("Latitude") == "43.7"
  expect tab.texts(css("#day h2")) == ["2 h 31 min of sun on 21 December"]
}

test "a latitude that's cleared, or has a comma, is refused with a message until it's mended" {
  tab = open_tab("/")
  for typed in ["", "51,5"] {
    enter(tab, "Latitude", typed)
    expect tab.texts(role(:alert))
      == ["That wasn’t used, and 43.7 is still in use. Enter a number from -90 to 90."]
    expect tab.value("Latitude") == "43.7"
  }

  enter(tab, "Latitude", "51.5")
  expect tab.count(role(:alert)) == 0
  expect tab.texts(css(".verdict h2")) == ["Floor 19 is the lowest that meets the wish"]
}

test "360° is north" {
  tab = open_tab("/")
  enter(tab, "Window faces", "360")
  expect tab.value("Window faces") == "0"
  expect tab.is_visible("No direct sun reaches the window on this day.")
}

test "a polar night is explained, and can't be played" {
  tab = open_tab("/")
  enter(tab, "Latitude", "90")
  expect tab.is_visible("The sun doesn’t rise on this day, at this latitude.")
  expect tab.is_disabled("Play the day")
}
