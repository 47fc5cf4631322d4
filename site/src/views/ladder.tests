import test_tabs { css, open_tab }
import ../drawing/shapes { number }

with test_tabs

test "each floor has a bar as long as its darkest day, in gold if that's enough" {
  tab = open_tab("/")
  expect tab.count(css(".floors .short")) == 15 and tab.count(css(".floors .enough")) == 17

  // Floor 1 gets 101 minutes, and floor 32 gets 524. The wish is for 240.
  (bottom, top) = (css(".floors rect:nth-of-type(1)"), css(".floors rect:nth-of-type(32)"))
  minute = number(tab.attribute(top, "width")) / 524.0
  expect number(tab.attribute(bottom, "width")).is_near(101.0 * minute, 0.01)
  expect tab.attribute(bottom, "y") == "31.1" and tab.attribute(top, "y") == "0.1"
  wished = (tab.attribute(css(".wished"), "d") else "").cut(',').0
  expect number(wished.strip_prefix("M")).is_near(240.0 * minute, 0.01)
}

test "the keys move between floors, and stop at the ends" {
  tab = open_tab("/")
  tab.press_in("Choose a floor", "up")
  expect tab.texts(css(".stepper strong")) == ["Floor 13"]
  tab.press("end")
  tab.press("up")
  expect tab.texts(css(".stepper strong")) == ["Floor 32"] and tab.is_disabled("Up a floor")
}

test "Home goes to floor 1, Down stops there, and Right and Left go up and down" {
  tab = open_tab("/")
  tab.focus("Choose a floor")
  for (key, floor) in [("home", 1), ("down", 1), ("right", 2), ("left", 1)] {
    tab.press(key)
    expect tab.texts(css(".stepper strong")) == ["Floor {floor}"]
  }
}

test "pressing a bar chooses its floor, and dragging past the street stops at floor 1" {
  tab = open_tab("/")
  tab.resize(1280, 1000)
  tab.point_at(css(".floors"), 50.0, 4.5)
  tab.pointer_down()
  expect tab.texts(css(".stepper strong")) == ["Floor 28"]
  tab.point_at(css(".floors"), 50.0, 35.0)
  tab.pointer_up()
  expect tab.texts(css(".stepper strong")) == ["Floor 1"]
}

test "a tap chooses a floor, but a touch that turns into a scroll doesn't" {
  tab = open_tab("/")
  tab.finger_down(css(".floors"), 50.0, 4.5)
  tab.cancel_touch()
  expect tab.texts(css(".stepper strong")) == ["Floor 12"]
  tab.finger_down(css(".floors"), 50.0, 4.5)
  tab.finger_up()
  expect tab.texts(css(".stepper strong")) == ["Floor 28"]
}

test "the chosen floor and the recommended one are numbered, with the top and the bottom" {
  tab = open_tab("/")
  expect tab.texts(css(".floor-number")) == ["12", "16", "32", "1"]
  expect tab.texts(css(".floor-number.lowest")) == ["16"]
}
