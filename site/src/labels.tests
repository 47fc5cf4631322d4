// Whether a buyer can tell which building is which, on a laptop and on a phone.
import test_tabs { BrowserTab, css, role }
import ./rules/model { crowded_site }
import ./rules/site { Building, Site, Window }
import ./rules/study { Study, example }
import ./views/steps { open_study }

with test_tabs

fn open_neighbors(buildings: List<Building>) -> BrowserTab {
  tab = open_study(Study { ..example, site: Site { ..example.site, buildings } })
  tab.resize(each(1400, 390), 900)
  tab
}

// Each label is wholly in its picture, and clear of all the other labels.
fn expect_readable(tab: BrowserTab, picture: Str, label: Str) {
  (frame, boxes) = (tab.bounding_box(css(picture)), tab.bounding_boxes(css("{picture} {label}")))
  for i, box in boxes {
    expect frame.x <= box.x and box.x + box.width <= frame.x + frame.width
    expect frame.y <= box.y and box.y + box.height <= frame.y + frame.height
    expect not boxes[..i].any(other => other.overlaps(box))
  }
}

const riverside = List.filled_by(10, i => Building {
  name: "Riverside Residences Block {"ABCDEFGHIJ"[i..i + 1]}",
  bearing: 132 + 14 * i,
  distance: 70.0,
  width: 16.0,
  depth: 16.0,
  height: 70.0,
  rotation: 15,
})

test "ten neighbors in a row each have a label that can be read" {
  set_time_limit(120s)
  tab = open_neighbors(riverside)
  expect tab.texts(css(".verdict h2")) == ["Floor 17 is the lowest that meets the wish"]
  for (picture, label) in [(".skyline", ".name"), (".plan", ".label")] {
    expect Set.of(tab.texts(css("{picture} {label}"))).size == 10
    expect_readable(tab, picture, label)
    key = tab.texts(css("{picture} + .key li"))
    for i, building in riverside { expect key[i] == "{i + 1} {building.name}" }
  }

  // Each number is on its own footprint, and within the width of its own walls.
  for i in 0..10 {
    (tone, number) = ("[data-tone=building-{i}]", "{i + 1}")
    on_plan = tab.bounding_box(css(".plan .label", text: number))
    footprint = tab.bounding_box(css(".footprint{tone}"))
    expect footprint.x < on_plan.x and on_plan.x + on_plan.width < footprint.x + footprint.width
    expect footprint.y < on_plan.y and on_plan.y + on_plan.height < footprint.y + footprint.height

    above = tab.bounding_box(css(".skyline .name", text: number))
    walls = tab.bounding_boxes(css(".neighbor{tone}"))
    expect walls.any(wall => wall.x < above.x + above.width / 2.0 < wall.x + wall.width)
  }
}

test "a name of 29 W's doesn't spill off the page" {
  tab = open_neighbors([Building { ..riverside[4], name: "W".repeat(29) }])
  tab.click(role(:tab, "Neighbors"))
  expect not tab.overflows_horizontally(css("html, aside"))
}

// Ten neighbors with the widest of names, which differ only at the end. Some are in the same place,
// and the first is so close and tall that no floor meets the wish.
fn awkward_neighbors(seed: u32) -> List<Building> {
  first = Building { ..riverside[4], distance: 3.0, height: 900.0 }
  others = [first] + crowded_site(seed).buildings
  List.filled_by(10, i => Building { ..others[i % others.size], name: "W".repeat(40) })
}

test "wherever the neighbors stand and whatever they're called, no label or name is hidden" {
  set_time_limit(120s)
  tab = open_neighbors(awkward_neighbors(u32(each(0..4))))
  tab.click(role(:tab, "Neighbors"))
  expect tab.count(css(".plan .label")) == 10
  expect_readable(tab, ".skyline", ".name")
  expect_readable(tab, ".plan", ".label")

  // The table of months scrolls sideways. No other words may spill out or be cut short.
  expect tab.has_text(css(".now"), "W (1)") and tab.has_text(css("#cause"), "W (1)")
  tab.click(css(".name button"))
  expect not tab.overflows_horizontally(css("html, aside, section, li, p, button, [data-kind]"))
  expect not tab.overflows_horizontally(css(".now span, .neighbors span"))
}

test "four windows in one place, with the widest of names, can each be read and pressed" {
  set_time_limit(120s)
  windows = List.filled(4, Window { ..example.site.windows[0], name: "W".repeat(40) })
  tab = open_study(Study { ..example, site: Site { ..example.site, windows } })
  tab.resize(each(1400, 800, 360), 900)
  expect_readable(tab, ".plan", ":is(.label, .arrow text)")
  for i, letter in ["A", "B", "C", "D"] {
    name = "{"W".repeat(40)} ({i + 1})"
    expect tab.texts(css(".plan + .key + .key li"))[i] == "{letter} {name}"
    tab.click(css(".plan .arrow", text: letter))
    expect tab.texts(css(".viewpoint h3")) == ["The view from {name}"]
  }

  expect not tab.overflows_horizontally(css("html, aside, section, li, p, button, #windows *"))
}
