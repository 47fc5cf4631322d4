import ./rules/samples { kitchen, tower }

fn shown(typed: [Str]) -> List<Text> { of_neighbors(typed.map(name => Building { ..tower, name })) }

test "only the names that could be mixed up are numbered" {
  expect shown([]) == []
  expect shown(["Mill", " Quay ", "Mill (2)", ""]) == ["Mill", "Quay", "Mill (2)", "Building 4"]
  expect shown(["Mill", "Quay", "Mill"]) == ["Mill (1)", "Quay", "Mill (3)"]
  expect shown(["Building 2", ""]) == ["Building 2 (1)", "Building 2 (2)"]
}

test "a typed name can't pass for a numbered one" {
  expect shown(["Mill", "Mill", "Mill (1)", "Mill (1) (3)"])
    == ["Mill (1)", "Mill (2)", "Mill (1) (3)", "Mill (1) (3) (4)"]
}

test "names that look alike are numbered" {
  twin = each("café  one", "CAFÉ ONE", "Cafe\u{301} One", "Café\u{a0}One", "Caf\u{200b}é One")
  expect shown(["Café One", twin]) == ["Café One (1)", "{twin} (2)"]
  expect shown(["\u{200b}"]) == ["Building 1"]
}

test "a neighbor can't pass for anything else that takes the sun, or for the sun" {
  name = each(
    "Own wall",
    "wall",
    "The window's own wall",
    "Balcony overhang",
    "the balcony overhang",
    "Direct sun",
    "Nothing",
    "The wish",
  )
  expect shown([name]) == ["{name} (1)"]
}

// With so few pieces, generated names often clash.
table Stem | text: Str {
  blank    | ""
  mill     | "Mill"
  shouted  | " MILL"
  default  | "Building  2"
  own_wall | "Own wall"
}

type Place = Int where 1 <= it <= 4
type Places = List<Place> where it.size <= 2
type Typed = List<(Stem, Places)> where it.size <= most_buildings

test "no two obstacles read the same, whatever is typed" (typed: Typed) {
  buildings = typed.map(((stem, places)) => {
    Building { ..tower, name: stem.text + places.map(it => " ({it})").join("") }
  })

  all = of_neighbors(buildings) + ["Own wall", "Balcony overhang"]
  expect Set.of(all.map(name => name.lower_ascii().words().list().join(" "))).size == typed.size + 2
}

test "windows are told apart as neighbors are, and from the whole apartment" {
  windows = ["Bay", " ", "BAY", "whole  apartment"].map(name => Window { ..kitchen, name })
  expect of_windows(windows) == ["Bay (1)", "Window 2", "BAY (3)", "whole  apartment (4)"]
}
