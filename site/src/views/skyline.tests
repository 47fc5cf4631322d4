import test_tabs { BrowserTab, css, open_tab }
import ../drawing/shapes { number, spots_of }
import ../rules/samples { kitchen, open_site, slab, tower, with_window }
import ../rules/site { Site }
import ../rules/study { Study, example }
import ./steps { open_study, outline }

with test_tabs

test "the skyline names the neighbors, and the directions from left to right" {
  tab = open_tab("/")
  expect tab.texts(css(".skyline .name")) == ["1", "2", "3", "4"]
  expect tab.texts(css(".skyline + .key li"))
    == ["1 Harbor Tower", "2 The Maltings", "3 Quay House", "4 Beacon Point"]
  expect tab.texts(css(".skyline .bearing")) == ["SE", "S", "SW", "W"]
}

test "a tower that's hidden behind a long slab is painted over" {
  tab = open_study(Study { ..example, site: Site { ..open_site, buildings: [tower, slab] } })
  expect tab.count(css("[data-tone=building-0] ~ .neighbor[data-tone=building-1]")) > 0
  expect tab.count(css("[data-tone=building-1] ~ .neighbor[data-tone=building-0]")) == 0
}

fn sun_at(tab: BrowserTab) -> (F64, F64) {
  (number(tab.attribute(css(".sun"), "cx")), number(tab.attribute(css(".sun"), "cy")))
}

test "dragging along the path moves the sun, until the pointer is let go" {
  tab = open_tab("/")

  // South is 15° left of straight ahead, and the noon sun is 90° - 43.7° - 23.4° high.
  (x, y) = (x_of(-15.0), y_of(22.86))
  tab.point_at(css(".skyline"), x_of(60.0), y_of(10.0))
  tab.pointer_down()
  expect sun_at(tab).0 > x_of(30.0)
  tab.point_at(css(".skyline"), x, y)
  tab.pointer_up()
  tab.point_at(css(".skyline"), 10.0, 10.0)
  expect sun_at(tab).0.is_near(x, 2.0) and sun_at(tab).1.is_near(y, 0.2)
  expect tab.count(css(".hidden-sun")) == 1
}

test "the hours are marked from sunrise to sunset" {
  expect open_tab("/").texts(css(".skyline .hour"))
    == ["8", "9", "10", "11", "12", "13", "14", "15", "16"]
}

test "a neighbor that has sunk below the picture is pointed to" {
  tab = open_tab("/")
  tab.type("Floor slider", "30")
  expect tab.texts(css(".skyline .name")) == ["1", "2", "3", "4"]
  expect tab.texts(css(".below + .name")) == ["2", "3"]
}

test "a neighbor keeps its number when another is out of sight" {
  tab = open_tab("/")
  tab.type("Window faces slider", "290")
  expect tab.texts(css(".skyline .name")) == ["2", "4"]
}

test "the gold of the path runs from where the sun comes out to where it goes in" {
  tab = open_tab("/")
  gold = spots_of(outline(tab, ".path-name + .shaded-path + .sunny-path"))
  for (minute, spot) in [(520, gold[0]), (607, gold[gold.size - 1])] {
    tab.type("Solar time", "{minute}")
    expect sun_at(tab).0.is_near(spot.x, 0.1) and sun_at(tab).1.is_near(spot.y, 0.1)
    expect tab.count(css(".hidden-sun")) == 0
  }
}

test "the overhang is drawn as low as it reaches, and not at all if there's none" {
  tab = open_tab("/")

  // Its corners are 1.8 m up, 1.2 m out and 2 m to each side, which is 37.66° high.
  edge = spots_of(outline(tab, ".overhang"))
  expect (edge.map(spot => spot.y).max() else 0.0).is_near(y_of(37.66), 0.1)
  tab.type("Overhang depth slider", "0")
  expect tab.count(css(".overhang")) == 0
}

test "the solstices' and equinoxes' names sit just above their noon suns" {
  tab = open_tab("/")
  for (name, altitude) in [("21 Dec", 22.86), ("21 Mar & Sep", 46.85), ("21 Jun", 69.74)] {
    y = number(tab.attribute(css(".path-name", text: name), "y"))
    expect y.is_near(y_of(altitude) - 10.0, 0.5)
  }
}

test "a path's name moves out of the way of a neighbor's" {
  tab = open_tab("/")
  tab.click("Go to floor 16")
  names = tab.bounding_boxes(css(".skyline .name"))
  expect not tab.bounding_boxes(css(".path-name")).any(box => names.any(it => it.overlaps(box)))
}

test "the skyline is that of the chosen window, which it names, and no figure changes with it" {
  tab = open_study(Study { ..example, site: with_window(example.site, kitchen) })
  figures = css(".verdict, .ladder, #day, #windows, #year, #months")
  before = tab.texts(figures)
  expect tab.texts(css(".viewpoint h3")) == ["The view from Window 1"]
  expect tab.count(css(".overhang")) == 1 and tab.count(css(".sunny-path")) == 3

  tab.click("View from Kitchen")
  expect tab.texts(css(".viewpoint h3")) == ["The view from Kitchen"]
  expect tab.texts(css(".skyline .bearing")) == ["NE", "E", "SE", "S"]
  expect tab.count(css(".overhang")) == 0 and tab.count(css(".sunny-path")) == 2
  expect tab.texts(figures) == before

  // At 12:10 only the first window has the sun.
  tab.type("Solar time", "730")
  expect tab.count(css(".hidden-sun")) == 1
  tab.click("View from Window 1")
  expect tab.count(css(".hidden-sun")) == 0
}
