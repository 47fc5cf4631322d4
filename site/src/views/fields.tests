import test_tabs { css, open_blank_tab, open_tab, role }
import ./steps { enter }

with test_tabs

// Each number's field, with its number in the example, and what it takes.
const number_fields = [
  ("Apartment", "Latitude", "43.7", "a number from -90 to 90"),
  ("Apartment", "Window faces", "195", "a whole number from 0 to 360"),
  ("Apartment", "Floor", "12", "a whole number from 1 to 32"),
  ("Apartment", "Top floor", "32", "a whole number from 1 to 120"),
  ("Apartment", "Floor to floor", "3", "a number from 2 to 8"),
  ("Apartment", "Overhang depth", "1.2", "a number from 0 to 10"),
  ("Apartment", "Overhang width", "4", "a number from 1 to 100"),
  ("Neighbors", "Direction", "168", "a whole number from 0 to 360"),
  ("Neighbors", "Distance", "62", "a number from 1 to 1000"),
  ("Neighbors", "Height", "112", "a number from 1 to 1000"),
  ("Neighbors", "Width", "30", "a number from 1 to 1000"),
  ("Neighbors", "Depth", "26", "a number from 1 to 1000"),
  ("Neighbors", "Rotation", "15", "a whole number from 0 to 360"),
  ("Buyer’s wish", "Sun each day", "4", "a number from 0.1 to 24"),
]

test "whatever a number's field doesn't use, it says what it takes and what's still in use" {
  set_time_limit(120s)
  (tab, key) = (open_tab("/"), each("enter", "tab"))
  for (topic, label, in_use, takes) in number_fields {
    tab.click(role(:tab, topic))
    for typed in [
      "", " ", "north", "5,5", "-", "5 m", "1.2.3", "inf", "NaN", "1e999", "1001", "-91",
    ] {
      tab.type(label, typed)
      tab.press(key)
      entry = if typed.to_int() is none { "That" } else { typed }
      expect tab.texts(css(".number-field:has([aria-label='{label}']) [role=alert]"))
        == ["{entry} wasn’t used, and {in_use} is still in use. Enter {takes}."]
      expect tab.value(label) == in_use
    }
  }

  expect tab.stored(:local, "study") is none
}

test "the message also goes if the number that's in use is typed again" {
  tab = open_tab("/")
  enter(tab, "Latitude", "")
  expect tab.count(role(:alert)) == 1
  enter(tab, "Latitude", "43.7")
  expect tab.count(role(:alert)) == 0
}

test "a decimal comma is read in a browser whose language has one" {
  tab = open_blank_tab()
  tab.set_language("de")
  tab.visit("/")
  enter(tab, "Latitude", "51,5")
  expect tab.count(role(:alert)) == 0
  expect tab.texts(css(".verdict h2")) == ["Floor 19 is the lowest that meets the wish"]
}
