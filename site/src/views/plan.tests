import json
import test_tabs { BrowserTab, css, open_tab, role, wait }
import ../drawing/map { arrow_length }
import ../drawing/shapes { spots_of }
import ../rules/compass { origin, toward }
import ../rules/samples { first_view, kitchen, study_window, with_window }
import ../rules/site { Building, Site }
import ../rules/study { Study, example }
import ./steps { drag_on_plan, enter, notices, oldest_undo, open_study, outline }

with test_tabs

const blocks = first_view(example.site).blocks
const first_frame = Frame.around(blocks, example.site.windows)
const knob_point = toward(195.0) * (arrow_length / first_frame.scale)

// `way` is in meters, on the example's plan.
fn drag(tab: BrowserTab, way: [Point]) { drag_on_plan(tab, way.map(it => first_frame.spot(it))) }

test "a press on a neighbor opens its fields, and doesn't move it" {
  tab = open_tab("/")
  drag(tab, [
    blocks[1].center + Point { east: 9.0, north: 0.0 },
    blocks[1].center + Point { east: 11.0, north: 0.0 },
  ])
  expect ["Name", "Direction", "Distance"].map(it => tab.value(it)) == ["The Maltings", "212", "55"]
}

test "a press on a number chooses its neighbor, even where another stands" {
  podium = Building { ..example.site.buildings[0], name: "Podium", width: 90.0, depth: 90.0 }
  site = Site { ..example.site, buildings: [podium, Building { ..podium, name: "Twin" }] }
  tab = open_study(Study { ..example, site })
  for (number, name) in [("1", "Podium"), ("2", "Twin")] {
    tab.click(css(".plan .label", text: number))
    expect tab.value("Name") == name
  }
}

test "a dragged neighbor lands where it's dropped, and stays there" {
  tab = open_tab("/")

  // Its back wall faces 195°, 13 m from its middle.
  drag(tab, [blocks[0].center, toward(100.0) * 90.0, toward(195.0) * 53.0])
  elsewhere = first_frame.spot(toward(100.0) * 40.0)
  tab.point_at(css(".plan"), elsewhere.x, elsewhere.y)
  expect (tab.value("Direction"), tab.value("Distance")) == ("195", "40")
}

test "a neighbor that's dropped on the window stops a meter short of it" {
  tab = open_tab("/")
  drag(tab, [blocks[0].center, origin])
  expect tab.value("Distance") == "1"
}

test "the arrow turns the window" {
  tab = open_tab("/")
  drag(tab, [knob_point, toward(90.0) * 70.0])
  expect tab.value("Window faces") == "90"
  expect tab.texts(css(".skyline .bearing")) == ["N", "NE", "E", "SE", "S"]
}

test "after a touch is interrupted, the next one doesn't carry the neighbor off" {
  tab = open_tab("/")
  spot = first_frame.spot(blocks[0].center)
  tab.finger_down(css(".plan"), spot.x, spot.y)
  tab.cancel_touch()
  tab.finger_down(css(".plan"), 20.0, 60.0)
  tab.finger_move(css(".plan"), 60.0, 60.0)
  tab.finger_up()
  expect (tab.value("Direction"), tab.value("Distance")) == ("168", "62")
}

test "a second finger doesn't take over a drag, or end it" {
  tab = open_tab("/")
  (from, other, to) = (
    first_frame.spot(blocks[0].center),
    first_frame.spot(blocks[3].center),
    first_frame.spot(toward(195.0) * 53.0),
  )
  tab.finger_down(css(".plan"), from.x, from.y)
  tab.finger_down(css(".plan"), other.x, other.y, finger: 2)
  tab.finger_up(finger: 2)
  tab.finger_move(css(".plan"), to.x, to.y)
  tab.finger_up()
  expect (tab.value("Name"), tab.value("Distance")) == ("Harbor Tower", "40")
}

test "the sun's ray points at the sun, and shadows are cast by what's higher than the window" {
  tab = open_tab("/")
  tab.type("Solar time", "720")
  ray = spots_of(outline(tab, ".sun-ray.blocked"))
  expect ray[1].x.is_near(ray[0].x, 1.0) and ray[1].y > ray[0].y

  // Each tower has two walls that face away from the sun. Only Harbor Tower is above floor 32.
  expect outline(tab, ".shadows").count("Z") == 8
  tab.type("Floor slider", "32")
  expect outline(tab, ".shadows").count("Z") == 2
}

test "a finger's drag can be undone, which keeps a height that's been entered since" {
  set_time_limit(120s)
  tab = open_tab("/")
  tab.resize(each(1400, 390), 900)
  (from, to) = (first_frame.spot(blocks[0].center), first_frame.spot(toward(195.0) * 53.0))
  tab.finger_down(css(".plan"), from.x, from.y)
  tab.finger_move(css(".plan"), to.x, to.y)
  expect notices(tab) == []
  tab.finger_up()
  expect notices(tab) == ["Moved Harbor Tower."] and tab.value("Distance") == "40"
  enter(tab, "Height", "100")
  tab.click("Undo")
  expect ["Direction", "Distance", "Height"].map(it => tab.value(it)) == ["168", "62", "100"]
  expect notices(tab) == []
}

test "a drag that's interrupted can be undone" {
  tab = open_tab("/")
  from = first_frame.spot(blocks[0].center)
  tab.finger_down(css(".plan"), from.x, from.y)
  tab.finger_move(css(".plan"), from.x, from.y - 40.0)
  tab.cancel_touch()
  tab.click("Undo")
  expect (tab.value("Direction"), tab.value("Distance")) == ("168", "62")
}

test "turning the window can be undone, which keeps a latitude that's been entered since" {
  tab = open_tab("/")
  drag(tab, [knob_point, toward(90.0) * 70.0])
  expect notices(tab) == ["Turned the window."]
  enter(tab, "Latitude", "55")
  tab.click("Undo")
  expect (tab.value("Window faces"), tab.value("Latitude")) == ("195", "55")
}

test "a press that changes nothing offers no Undo" {
  tab = open_tab("/")
  (tower, elsewhere) = (blocks[0].center, toward(100.0) * 90.0)
  drag(tab, [tower])
  drag(tab, [tower, elsewhere, tower])
  drag(tab, [knob_point, elsewhere, knob_point])
  drag(tab, [elsewhere, tower])
  expect notices(tab) == []
}

test "a distance that's typed after a drag stays, even if it's not finished before the Undo" {
  tab = open_tab("/")
  drag(tab, [blocks[0].center, toward(195.0) * 53.0])
  tab.type("Distance", "45")
  tab.click("Undo")
  expect (tab.value("Direction"), tab.value("Distance")) == ("168", "45")
}

test "two drags of the arrow are undone in turn, and not after the offer has run out" {
  tab = open_tab("/")
  drag(tab, [knob_point, toward(90.0) * 70.0])
  drag(tab, [toward(90.0) * (arrow_length / first_frame.scale), toward(120.0) * 70.0])
  if each(false, true) {
    wait(11s)
    expect notices(tab) == [] and tab.value("Window faces") == "120"
    return
  }

  for facing in ["90", "195"] {
    tab.click("Undo")
    expect tab.value("Window faces") == facing
  }
}

test "a drag ends in the same place on any screen, though the answer above the plan grows" {
  set_time_limit(120s)
  tab = open_tab("/")
  (wide, high) = each((390, 800), (820, 1180), (1400, 900))
  tab.resize(wide, high)
  (from, to) = (first_frame.spot(knob_point), first_frame.spot(toward(60.0) * 50.0))
  tab.finger_down(css(".plan"), from.x, from.y)
  tab.finger_move(css(".plan"), to.x, to.y)
  tab.finger_up()
  expect tab.is_visible("No floor meets the wish") and tab.value("Window faces") == "60"
}

// Drags a window's knob until it's due south of that window's place.
fn turn_south(tab: BrowserTab, site: Site, index: Int) {
  frame = Frame.around(blocks, site.windows)
  (from, place) = (frame.knobs(site.windows)[index].spot, frame.spot(site.windows[index].place()))
  drag_on_plan(tab, [from, Spot { x: place.x, y: place.y + 140.0 }])
}

fn expect_saved(tab: BrowserTab, site: Site) {
  expect tab.stored(:local, "study") == json.encode(Study { ..example, site })
}

test "an arrow turns just its own window, whose Undo keeps a newer entry, as its removal's does" {
  set_time_limit(120s)
  var site = with_window(example.site, kitchen)
  tab = open_study(Study { ..example, site })
  turn_south(tab, site, 1)
  site.windows[1].facing = 180
  expect_saved(tab, site)
  expect notices(tab) == ["Turned Kitchen."]

  enter(tab, "Overhang width", "6")
  tab.click("Undo")
  (site.windows[1].facing, site.windows[1].balcony.width) = (105, 6.0)
  expect_saved(tab, site)

  tab.click("Remove Kitchen")
  expect tab.is_visible("Floor 16 is the lowest that meets the wish")
    and tab.count(css("#windows")) == 0
  tab.click("Undo")
  expect tab.is_visible("Floor 15 is the lowest that meets the wish")
    and tab.count(css("#windows")) == 1
  expect_saved(tab, site)
}

test "a turn's Undo follows its window up the list, and goes if that's removed" {
  set_time_limit(120s)
  site = with_window(with_window(example.site, kitchen), study_window)
  (tab, removed) = (open_study(Study { ..example, site }), each("Kitchen", "Study"))
  turn_south(tab, site, 2)
  tab.click(role(:button, removed))
  tab.click("Remove {removed}")
  expect tab.is_visible("Turned Study.") == (removed == "Kitchen")
  if removed == "Study" { return }
  tab.click(oldest_undo)
  expect_saved(tab, with_window(example.site, study_window))
}

test "each window is drawn at its place, facing its own way, and lit if it has the sun" {
  site = with_window(example.site, Window { ..study_window, facing: 200 })
  tab = open_study(Study { ..example, site })
  frame = Frame.around(blocks, site.windows)
  for (pane, place, facing) in [
    (".pane.lit", origin, 195),
    (".pane:not(.lit)", toward(285.0) * 20.0, 200),
  ] {
    spot = frame.spot(place)
    expect tab.attribute(css(pane), "transform") == "translate({spot.x} {spot.y}) rotate({facing})"
  }
}

// The whole plan is brought into sight first, or putting a finger on it would scroll the page.
fn middle_of(tab: BrowserTab, target: Str) -> Spot {
  tab.hover(css(".plan"))
  tab.hover(target)
  box = tab.bounding_box(target)
  Spot { x: box.x + box.width / 2.0, y: box.y + box.height / 2.0 }
}

// The place on the plan that's now at this pixel of the screen.
fn under(tab: BrowserTab, pixel: Spot) -> Spot {
  box = tab.bounding_box(css(".plan"))
  Spot { x: (pixel.x - box.x) / box.width * width, y: (pixel.y - box.y) / box.height * height }
}

// A test's scroll bars take up no room. So where one would go at the press, and leave the plan 15
// pixels wider, a narrow window is widened by that much.
test "a click that slips a pixel only chooses a neighbor, though the plan grows under it" {
  set_time_limit(120s)
  tab = open_tab("/")
  (wide, widened) = each((1440, 1440), (375, 390))
  (number, fields) = each(("2", "The Maltings, 212, 55"), ("3", "Quay House, 128, 48"))
  tab.resize(wide, 790)
  pixel = middle_of(tab, css(".plan .label", text: number))
  tab.pointer_down()
  tab.resize(widened, 790)
  slipped = under(tab, Spot { x: pixel.x + 1.0, y: pixel.y })
  tab.point_at(css(".plan"), slipped.x, slipped.y)
  tab.pointer_up()
  expect ["Name", "Direction", "Distance"].map(it => tab.value(it)).join(", ") == fields
  expect tab.is_visible("Floor 16 is the lowest that meets the wish") and notices(tab) == []
}

// Presses the middle of the target, runs `meanwhile`, moves by `slip` pixels of the screen, and
// lets go.
fn press(tab: BrowserTab, target: Str, is_finger: Bool, slip: Point, meanwhile: fn()) {
  (plan, pixel) = (css(".plan"), middle_of(tab, target))
  from = under(tab, pixel)
  if is_finger { tab.finger_down(plan, from.x, from.y) } else { tab.pointer_down() }
  meanwhile()
  to = under(tab, Spot { x: pixel.x + slip.east, y: pixel.y - slip.north })
  if is_finger {
    tab.finger_move(plan, to.x, to.y)
    tab.finger_up()
  } else {
    tab.point_at(plan, to.x, to.y)
    tab.pointer_up()
  }
}

test "on any screen, a press that hardly moves changes nothing, and one that goes further drags" {
  set_time_limit(300s)
  study = Study { ..example, site: with_window(example.site, kitchen) }
  (tab, wide, is_finger) = (open_study(study), each(280, 390, 640, 820, 1440), each(false, true))
  slack = if is_finger { 9.0 } else { 4.0 }
  for i, (kind, text) in [("label", "1"), ("label", "4"), ("arrow", "A"), ("arrow", "B")] {
    target = css(".plan .{kind}", text: text)
    for change in [0, 15, -40] {
      tab.resize(wide, 900)
      slip = toward(F64(i * 100 + change)) * slack
      press(tab, target, is_finger, slip, () => tab.resize(wide + change, 900))
      expect tab.stored(:local, "study") == json.encode(study) and notices(tab) == []
    }
  }

  press(tab, css(".plan .label", text: "1"), is_finger, toward(90.0) * (slack + 2.0), () => {})
  expect notices(tab) == ["Moved Harbor Tower."]
}
