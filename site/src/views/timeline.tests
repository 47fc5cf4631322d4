import test_tabs { css, open_tab, role, wait }
import ../rules/samples { study_window, with_window }
import ../rules/study { Study, example }
import ./steps { open_study }

with test_tabs

test "the slider says what the sun is behind, to the minute" {
  tab = open_tab("/")
  (minute, expected) = each(
    (457, "The sun is down"),
    (458, "Behind Quay House"),
    (607, "Sun on the window"),
    (608, "Behind Harbor Tower"),
  )
  tab.type("Solar time", "{minute}")
  expect tab.texts(css(".now span")) == [expected]
}

test "the strip draws each period where it falls" {
  tab = open_tab("/")
  expect tab.attribute(css(".strip [data-tone=building-1]"), "x") == "768"
  expect tab.attribute(css(".strip [data-tone=building-1]"), "width") == "194"
}

test "playing stops at sunset, and starts again from sunrise" {
  tab = open_tab("/")
  tab.set_frame_rate(10)
  tab.click("Play the day")
  wait(5s)
  expect tab.texts(css(".now strong")) == ["21 Dec, 16:21"]
  tab.click("Play the day")
  wait(500ms)
  tab.click("Pause")
  paused_at = tab.value("Solar time")
  expect 458 < (paused_at.to_int() else 0) < 520
  wait(1s)
  expect tab.value("Solar time") == paused_at
}

test "moving the slider takes over from playing" {
  tab = open_tab("/")
  tab.click("Play the day")
  wait(200ms)
  tab.type("Solar time", "600")
  wait(1s)
  expect tab.texts(css(".now strong")) == ["21 Dec, 10:00"] and tab.is_visible("Play the day")
}

test "the strip stays still when a long name is written above it" {
  set_time_limit(120s)
  tab = open_tab("/")
  tab.resize(390, 1000)
  tab.click(role(:tab, "Neighbors"))
  tab.type("Name", "Riverside Residences Block A, East Wing")
  tops = [607, 608].map(minute => {
    tab.type("Solar time", "{minute}")
    tab.bounding_box(css(".strip")).y - tab.bounding_box(css(".skyline")).y
  })

  expect tab.has_text(css(".now"), "East Wing") and tops[0] == tops[1]
}

test "the strip and the words are the chosen window's, and say when another has the sun" {
  tab = open_study(Study { ..example, site: with_window(example.site, study_window) })
  words = css(".now span, .now small")
  expect tab.texts(words) == ["Sun on the window"]
  expect tab.attribute(css(".strip [data-tone=building-1]"), "x") == "768"
  tab.click("View from Study")
  expect tab.texts(words) == ["Behind The Maltings", "Another window has the sun"]
  expect tab.attribute(css(".strip [data-tone=building-1]"), "x") == "686"

  for (minute, expected) in [
    (700, "Behind The Maltings"),
    (540, "Sun on the window, Another window has the sun too"),
    (900, "Sun on the window"),
  ] {
    tab.type("Solar time", "{minute}")
    expect tab.texts(words).join(", ") == expected
  }
}
