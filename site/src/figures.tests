// Reads the page's figures back on sites other than the example, and compares them with the
// model's. In figures/ are the words that are expected, the checks, and some of the studies.
import json
import test_tabs { BrowserTab, open_tab, role }
import ./figures/checks { expect_advice, expect_figures }
import ./figures/studies { arctic, equator, sydney, tallest }
import ./rules/model { modeled_day, with_open_top }
import ./rules/reckoning {
  close_study, corner_study, daylight_minutes, fare, in_wished_hours, two_span_study,
}
import ./rules/samples { spire_site }
import ./rules/site { Site }
import ./rules/study { Study, example }
import ./rules/wish { Wish }
import ./views/steps { enter, open_study }

with test_tabs

test "a generated study's figures are the model's" {
  set_time_limit(120s)
  study = close_study(u32(each(0..12)))
  expect_figures(open_study(study), study)
}

test "a generated apartment's figures are the model's, as a whole and at each window" {
  set_time_limit(120s)
  study = corner_study(u32(each(0..12)))
  expect_figures(open_study(study), study)
}

test "a generated wish with two spans of hours gets the model's figures" {
  set_time_limit(120s)
  study = two_span_study(u32(each(0..12)))
  expect_figures(open_study(study), study)
}

test "a wish that no floor meets gets the model's reasons" {
  set_time_limit(120s)
  seed = u32(each(0..22))
  var study = match seed {
    0..=11 => close_study(seed)
    12..=15 => corner_study(seed)
    else => two_span_study(seed)
  }

  study.floor = 1
  study.site.floors = 6
  if each(false, true) { study.site = with_open_top(study.site) }

  // The wish is for all of the daylight on the darkest day, or for a minute more than there is.
  day = fare(study, 6).darkest_day
  daylight = daylight_minutes(in_wished_hours(study.wish, modeled_day(study.site, 6, day)))
  study.wish.minutes = daylight + study.site.windows[0].facing % 2
  tab = open_study(study)
  expect tab.is_visible("No floor meets the wish")
  expect expect_advice(tab, study) is none
}

test "the example's figures are the model's, on its own floor and on the top one" {
  set_time_limit(120s)
  study = Study { ..example, floor: each(12, 32) }
  expect_figures(open_study(study), study)
}

test "with an open top floor, its figures and those of the floor below are the model's" {
  set_time_limit(120s)
  (site, floor, minutes) = each(
    (example.site, 31, 240),
    (spire_site, 10, 240),
    (spire_site, 10, 600),
    (Site { ..spire_site, floors: 1 }, 1, 240),
  )

  wish = Wish { ..example.wish, minutes, season: :summer }
  study = Study { site: with_open_top(site), floor, wish }
  expect_figures(open_study(study), study)
}

// Replaces the example a field at a time, as an agent would.
fn type_study(tab: BrowserTab, study: Study) {
  tab.click(role(:tab, "Neighbors"))
  for building in example.site.buildings { tab.click("Remove {building.name}") }
  for building in study.site.buildings {
    tab.click("Add a neighbor")
    tab.type("Name", building.name)
    enter(tab, "Direction", "{building.bearing}")
    enter(tab, "Distance", "{building.distance}")
    enter(tab, "Height", "{building.height}")
    enter(tab, "Width", "{building.width}")
    enter(tab, "Depth", "{building.depth}")
    enter(tab, "Rotation", "{building.rotation}")
  }

  // The season is chosen before the latitude, which has to move it to the right half of the year.
  tab.click(role(:tab, "Buyer’s wish"))
  enter(tab, "Sun each day", "{F64(study.wish.minutes) / 60.0}")
  tab.type("Earliest time", "{study.wish.hours.from}")
  tab.type("Latest time", "{study.wish.hours.to}")
  tab.click(study.wish.season.label)

  tab.click(role(:tab, "Apartment"))
  enter(tab, "Latitude", "{study.site.latitude}")
  enter(tab, "Window faces", "{study.site.windows[0].facing}")
  enter(tab, "Top floor", "{study.site.floors}")
  enter(tab, "Floor", "{study.floor}")
  enter(tab, "Floor to floor", "{study.site.floor_height}")
  enter(tab, "Overhang depth", "{study.site.windows[0].balcony.depth}")
  enter(tab, "Overhang width", "{study.site.windows[0].balcony.width}")
}

test "a study that's typed into the fields gets the model's figures" {
  set_time_limit(120s)
  (tab, study) = (open_tab("/"), each(sydney, equator, arctic))
  type_study(tab, study)
  expect tab.stored(:local, "study") == json.encode(study)
  expect_figures(tab, study)
}

test "the tallest building with the most neighbors gets the model's figures, for one window or four" {
  set_time_limit(120s)
  study = tallest(each(1, 4))
  expect_figures(open_study(study), study)
}
