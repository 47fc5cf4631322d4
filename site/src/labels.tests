// Whether a buyer can tell which building is which, on a laptop and on a phone.
import test_tabs { BrowserTab, css, role }
import ./rules/site { Building, Site }
import ./rules/study { Study, example }
import ./views/steps { open_study }

with test_tabs

fn open_neighbors(buildings: List<Building>) -> BrowserTab {
  tab = open_study(Study { ..example, site: Site { ..example.site, buildings } })
  tab.resize(each(1400, 390), 900)
  tab
}

// Each label is wholly in its picture, and clear of all the other labels.
fn expect_readable(tab: BrowserTab, picture: Str, label: Str) {
  (frame, boxes) = (tab.bounding_box(css(picture)), tab.bounding_boxes(css("{picture} {label}")))
  for i, box in boxes {
    expect frame.x <= box.x and box.x + box.width <= frame.x + frame.width
    expect frame.y <= box.y and box.y + box.height <= frame.y + frame.height
    expect not boxes[..i].any(other => other.overlaps(box))
  }
}

const riverside = List.filled_by(10, i => Building {
  name: "Riverside Residences Block {"ABCDEFGHIJ"[i..i + 1]}",
  bearing: 132 + 14 * i,
  distance: 70.0,
  width: 16.0,
  depth: 16.0,
  height: 70.0,
  rotation: 15,
})

test "ten neighbors in a row each have a label that can be read" {
  set_time_limit(120s)
  tab = open_neighbors(riverside)
  expect tab.texts(css(".verdict h2")) == ["Floor 17 is the lowest that meets the wish"]
  for (picture, label) in [(".skyline", ".name"), (".plan", ".label")] {
    expect Set.of(tab.texts(css("{picture} {label}"))).size == 10
    expect_readable(tab, picture, label)
  }
}

test "a name of 29 W's doesn't spill off the page" {
  tab = open_neighbors([Building { ..riverside[4], name: "W".repeat(29) }])
  tab.click(role(:tab, "Neighbors"))
  expect not tab.overflows_horizontally(css("html, aside"))
}
