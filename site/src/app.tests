import test_tabs { css, open_tab, role }

with test_tabs

test "nothing spills off a phone, a tablet or a laptop" {
  tab = open_tab("/")
  tab.resize(each(360, 800, 1100), 800)
  tab.type("Window faces slider", "292")  // WNW is the widest of the units.
  for topic in ["Apartment", "Neighbors", "Buyer’s wish"] {
    tab.click(role(:tab, topic))
    expect not tab.overflows_horizontally(css("html, aside, .input input"))
  }
}

test "a printout says what was entered, in place of the fields" {
  tab = open_tab("/")
  expect tab.is_visible(css("aside")) and not tab.is_visible(css(".measurements"))
  tab.set_printing(true)
  expect not tab.is_visible(css("aside")) and tab.is_visible(css(".measurements"))
  expect tab.texts(css(".measurements p"))[..2] == [
    "Latitude 43.7°. Floor 12 of 32, at 3 m each. The window faces 195°, under an overhang 1.2 m deep and 4 m wide.",
    "Harbor Tower: 62 m away at 168°, 112 m high, 30 m wide and 26 m deep, rotated 15°.",
  ]
}

test "clicking and typing at random breaks nothing" {
  set_time_limit(120s)
  open_tab("/").run_random_steps(60)
}
