import test_tabs { css, open_tab, role }
import ./views/steps { answer, enter, open_copied_link }

with test_tabs

test "the README's example runs as shown" {
  tab = open_tab("/")
  expect answer(tab) == "Floor 16 is the lowest that meets the wish"
  enter(tab, "Latitude", "51.5")
  expect answer(tab) == "Floor 19 is the lowest that meets the wish"
  tab.click("Go to floor 19")
  expect open_copied_link(tab).texts(css("#this-floor strong")) == ["Floor 19 meets it."]
}

test "nothing spills off a phone, a tablet or a laptop" {
  tab = open_tab("/")
  tab.resize(each(360, 800, 1100), 800)
  tab.type("Window faces slider", "292")  // WNW is the widest of the units.
  for topic in ["Apartment", "Neighbors", "Buyer’s wish"] {
    tab.click(role(:tab, topic))
    expect not tab.overflows_horizontally(css("html, aside, .input input"))
  }

  tab.click("Add a second span")
  expect not tab.overflows_horizontally(css("html, aside"))
}

test "a printout says what was entered, in place of the fields" {
  tab = open_tab("/")
  expect tab.is_visible(css("aside")) and not tab.is_visible(css(".measurements"))
  tab.set_printing(true)
  expect not tab.is_visible(css("aside")) and tab.is_visible(css(".measurements"))
  expect tab.texts(css(".measurements p"))[..2] == [
    "Latitude 43.7°. Floor 12 of 32, at 3 m each. The window faces 195°, under an overhang 1.2 m deep and 4 m wide. The top floor has an overhang.",
    "Harbor Tower: 62 m away at 168°, 112 m high, 30 m wide and 26 m deep, rotated 15°.",
  ]
}

test "a printout follows the entries" {
  tab = open_tab("/")
  enter(tab, "Latitude", "-12.5")
  enter(tab, "Floor", "27")
  enter(tab, "Floor to floor", "3.4")
  tab.click("Top floor has an overhang")
  tab.set_printing(true)
  expect tab.has_text(css(".measurements"), "Latitude -12.5°. Floor 27 of 32, at 3.4 m each.")
  expect tab.has_text(
    css(".measurements"),
    "The top floor has no overhang, and any floor below it has one 1.2 m deep and 4 m wide.",
  )
}

test "clicking and typing at random breaks nothing" {
  set_time_limit(120s)
  tab = open_tab("/")
  for _ in 0..each(0, 2) { tab.click("Add a window") }
  tab.run_random_steps(60)
}

test "every field takes the ends of its range, and the page still draws" {
  set_time_limit(120s)
  tab = open_tab("/")
  is_high = each(false, true)
  for (topic, label, low, high) in [
    ("Neighbors", "Distance", "1", "1000"),
    ("Neighbors", "Height", "1", "1000"),
    ("Neighbors", "Width", "1", "1000"),
    ("Neighbors", "Depth", "1", "1000"),
    ("Buyer’s wish", "Sun each day", "0.1", "24"),
    ("Apartment", "Top floor", "1", "120"),
    ("Apartment", "Floor", "1", "120"),
    ("Apartment", "Floor to floor", "2", "8"),
    ("Apartment", "Overhang depth", "0", "10"),
    ("Apartment", "Overhang width", "1", "100"),
    ("Apartment", "Latitude", "-90", "90"),
  ] {
    text = if is_high { high } else { low }
    tab.click(role(:tab, topic))
    enter(tab, label, text)
    expect tab.value(label) == text and tab.count(role(:alert)) == 0
  }

  expect tab.count(css("[d*=NaN], [d*=inf], [d*=Inf]")) == 0
  expect tab.texts(css(".verdict h2")) == ["No floor meets the wish"]
}
