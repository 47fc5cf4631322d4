// The figures were worked out by a separate program, and not copied from the page.
import test_tabs { BrowserTab, css, open_tab, role }
import ./steps { answer, enter, newest_undo }

with test_tabs

fn open_neighbors() -> BrowserTab {
  tab = open_tab("/")
  tab.click(role(:tab, "Neighbors"))
  tab
}

fn names(tab: BrowserTab) -> List<Text> { tab.texts(css(".neighbors [data-tone]")) }

test "each field changes the chosen neighbor's shadow as it should" {
  tab = open_neighbors()
  tab.click(role(:button, "The Maltings"))
  (label, text, expected) = each(
    ("Direction", "230", "3 h 25 min"),
    ("Distance", "100", "4 h 37 min"),
    ("Height", "50", "3 h 59 min"),
    ("Width", "20", "4 h 3 min"),
    ("Depth", "60", "2 h 34 min"),
    ("Rotation", "100", "3 h 48 min"),
  )
  enter(tab, label, text)
  expect tab.texts(css("#day h2")) == ["{expected} of sun on 21 December"]
}

test "a number that's left unfinished goes to the neighbor that it was typed for" {
  tab = open_neighbors()
  tab.type("Height", "20")
  tab.click(role(:button, "Quay House"))
  expect tab.value("Height") == "42"
  tab.click(role(:button, "Harbor Tower"))
  expect tab.value("Height") == "20"
}

test "shade is always put down to a name, even if that's left blank" {
  tab = open_neighbors()
  tab.type("Name", "The Spike")
  expect tab.texts(css(".shares [data-tone=building-0]")) == ["The Spike 1 h 57 min"]
  tab.type("Name", each(" ", "\u{a0}", "\u{3000}"))
  expect tab.texts(css(".shares [data-tone=building-0]")) == ["Building 1 1 h 57 min"]
}

test "a removed neighbor gives its sun back, until that's undone" {
  tab = open_neighbors()
  tab.click("Remove Harbor Tower")
  expect tab.texts(css(".shares li"))
    == ["Direct sun 4 h 28 min", "The Maltings 3 h 14 min", "Quay House 1 h 2 min"]
  expect tab.value("Name") == "The Maltings"
  tab.click("Undo")
  expect names(tab) == ["Harbor Tower", "The Maltings", "Quay House", "Beacon Point"]
  expect tab.texts(css("#day h2")) == ["2 h 31 min of sun on 21 December"]
}

test "two removals that are undone, the newer first, leave the list as it was" {
  set_time_limit(120s)
  tab = open_neighbors()
  tab.click("Remove Harbor Tower")
  tab.click("Remove The Maltings")
  expect answer(tab) == "Every floor meets the wish"
  tab.click(newest_undo)
  expect names(tab) == ["The Maltings", "Quay House", "Beacon Point"]
  expect answer(tab) == "Floor 11 is the lowest that meets the wish"
  tab.click("Undo")
  expect names(tab) == ["Harbor Tower", "The Maltings", "Quay House", "Beacon Point"]
  expect answer(tab) == "Floor 16 is the lowest that meets the wish"
}

test "a double click removes only one" {
  tab = open_neighbors()
  tab.double_click("Remove Harbor Tower")
  expect names(tab) == ["The Maltings", "Quay House", "Beacon Point"]
}

test "with no neighbors every floor is clear, and a new one stands straight ahead" {
  tab = open_neighbors()
  for name in names(tab) { tab.click("Remove {name}") }
  expect tab.texts(css("#clearance strong")) == ["Every floor clears the neighbors."]
  tab.click("Add a neighbor")
  expect (tab.value("Name"), tab.value("Direction")) == ("Building 1", "195")
}

test "each new neighbor has the usual size, and stands in the emptiest part of the view" {
  tab = open_neighbors()
  for (name, direction) in [("Building 5", "195"), ("Building 6", "145")] {
    tab.click("Add a neighbor")
    labels = ["Name", "Direction", "Distance", "Height", "Width", "Depth", "Rotation"]
    expect labels.map(it => tab.value(it)) == [name, direction, "60", "50", "24", "20", "15"]
  }

  expect tab.texts(css("#day h2")) == ["1 h 39 min of sun on 21 December"]
  expect tab.texts(css(".shares [data-tone=building-5]")) == ["Building 6 52 min"]
}

test "there's room for ten, and Undo can't bring back an eleventh" {
  set_time_limit(120s)
  tab = open_neighbors()
  tab.click("Remove Harbor Tower")
  for _ in 0..7 { tab.click("Add a neighbor") }
  expect tab.is_disabled("Add a neighbor")
  tab.click("Undo")
  expect tab.is_visible("There’s only room for 10 neighbors.")
  expect Set.of(names(tab)).size == 10
}

test "neighbors with the same name are told apart by their places, and from the window's own wall" {
  set_time_limit(120s)
  tab = open_neighbors()
  tab.click(role(:button, "The Maltings"))
  tab.type("Name", "Harbor Tower")
  expect tab.value("Name") == "Harbor Tower"
  expect tab.texts(css(".shares li"))[1..]
    == ["Harbor Tower (2) 3 h 14 min", "Harbor Tower (1) 1 h 57 min", "Quay House 1 h 2 min"]

  tab.click(role(:button, "Quay House"))
  tab.type("Name", "Own wall")
  shown: List<Text> = ["Harbor Tower (1)", "Harbor Tower (2)", "Own wall (3)", "Beacon Point"]
  expect tab.value("Name") == "Own wall" and names(tab) == shown
  expect tab.texts(css("#year .legend [data-tone^=building]")) == shown
  tab.type("Solar time", "458")
  expect tab.texts(css(".now span")) == ["Behind Own wall (3)"]

  // At 150 m high and 20 m away, it takes the most in February, and the wall does in June.
  enter(tab, "Height", "150")
  enter(tab, "Distance", "20")
  tab.click(role(:tab, "Apartment"))
  enter(tab, "Overhang depth", "0")
  lost_to = tab.texts(css("#months tbody td:last-child"))
  expect (lost_to[1], lost_to[5]) == ("Own wall (3)", "Own wall")
}
