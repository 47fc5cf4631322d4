// However a number's field is left, its number is used, or the page says that it wasn't.
import test_tabs { BrowserTab, css, open_tab, role }
import ./views/steps { answer, open_phone }

with test_tabs

fn on_plan(number: Int) -> Text { css(".plan .label", text: "{number}") }

fn drag_away(tab: BrowserTab, target: Str) {
  tab.hover(target)
  tab.pointer_down()
  tab.point_at(css(".plan"), 300.0, 60.0)
  tab.pointer_up()
}

test "a height that isn't finished is used when another neighbor is pressed on the plan" {
  set_time_limit(120s)
  tab = open_tab("/")
  tab.click(on_plan(2))
  tab.type("Height", "120")
  if each(false, true) {
    drag_away(tab, on_plan(1))
    tab.click("Undo")
  } else {
    tab.click(on_plan(1))
  }

  expect (tab.value("Name"), tab.value("Height")) == ("Harbor Tower", "112")
  expect answer(tab) == "Floor 30 is the lowest that meets the wish"
  tab.click(role(:button, "The Maltings"))
  expect tab.value("Height") == "120"
}

test "a latitude that isn't finished is used when a building is clicked or tapped" {
  set_time_limit(120s)
  is_phone = each(false, true)
  tab = if is_phone { open_phone() } else { open_tab("/") }
  tab.type("Latitude", "51.5")
  if is_phone { tab.tap(on_plan(3)) } else { tab.click(on_plan(3)) }
  expect answer(tab) == "Floor 19 is the lowest that meets the wish"
}

test "a wish that isn't finished is used when the arrow is clicked" {
  tab = open_tab("/")
  tab.click(role(:tab, "Buyer’s wish"))
  tab.type("Sun each day", "6")
  tab.click(css(".plan .arrow"))
  expect answer(tab) == "Floor 19 is the lowest that meets the wish"
  expect tab.value("Window faces") == "195"
}
