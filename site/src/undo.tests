// Presses each Undo late, after each kind of change in the same tab or in another.
import json
import test_tabs { BrowserTab, open_tab, role }
import ./drawing/map { Frame }
import ./drawing/path { Spot }
import ./rules/samples { first_view, open_site, slab, tower }
import ./rules/site { Site }
import ./rules/study { Study, example }
import ./views/steps { drag_on_plan, enter, link_to, newest_undo, oldest_undo, open_study }

with test_tabs

type Step = remove | start_over | open_link | measure

const own = Study { ..example, site: Site { ..open_site, buildings: [tower, slab] } }
const linked = Study { ..example, site: Site { ..open_site, latitude: 60.0, buildings: [slab] } }

fn perform(tab: BrowserTab, step: Step) {
  tab.click(role(:tab, "Neighbors"))
  match step {
    :remove => tab.click("Remove {tab.value("Name")}")
    :start_over => tab.click("Start over")
    :open_link => {
      has_entries = entered(tab) != example and entered(tab) != linked
      tab.visit(link_to(json.encode(linked)))
      if has_entries { tab.click("Open the link") }
    }
    :measure => enter(tab, "Height", "77")
  }
}

fn entered(tab: BrowserTab) -> Study {
  json.try_decode<Study>(tab.stored(:local, "study") else "") else panic("a study is saved")
}

// Returns the tab that took the first step, and whether the second was taken there too.
fn take_steps(first: Step, second: Step) -> (BrowserTab, Bool) {
  (tab, is_same_tab) = (open_study(own), each(true, false))
  perform(tab, first)
  perform(if is_same_tab { tab } else { open_tab("/") }, second)
  (tab, is_same_tab)
}

test "a removed neighbor only ever comes back to its own site" {
  set_time_limit(120s)
  second = each(Step.all)
  (tab, is_same_tab) = take_steps(:remove, second)
  before = entered(tab)
  is_offered = tab.is_visible("Removed Tower.")
  if is_offered { tab.click(oldest_undo) }

  if second is :start_over | :open_link {
    expect entered(tab) == before
  } else if is_same_tab or is_offered {
    expect entered(tab).site == Site { ..before.site, buildings: [tower] + before.site.buildings }
  }
}

test "undoing a fresh start or a link brings the entries back, and loses no newer ones" {
  set_time_limit(120s)
  (tab, _) = take_steps(each(Step.start_over, Step.open_link), each(Step.all))
  before = entered(tab)
  tab.click(oldest_undo)
  expect entered(tab) == own
  if before == example or before == linked { return }
  tab.click(newest_undo)
  expect entered(tab) == before
}

// The slab is second in the list, so it moves up when the tower is removed.
fn drag_slab(tab: BrowserTab) {
  blocks = first_view(own.site).blocks
  from = Frame.around(blocks, own.site.windows).spot(blocks[1].center)
  drag_on_plan(tab, [from, Spot { x: from.x + 30.0, y: from.y - 20.0 }])
}

test "a drag's Undo only ever moves its own neighbor, on its own site" {
  set_time_limit(120s)
  (tab, is_same_tab, step) = (open_study(own), each(true, false), each(Step.all))
  drag_slab(tab)
  expect entered(tab) != own
  other = if is_same_tab { tab } else { open_tab("/") }
  other.click(role(:tab, "Neighbors"))
  other.click(role(:button, "Tower"))
  perform(other, step)

  var expected = entered(tab)
  expect tab.is_visible("Moved Slab.") == (is_same_tab and step is :remove | :measure)
  if not tab.is_visible("Moved Slab.") { return }
  tab.click(oldest_undo)
  expected.site.buildings[expected.site.buildings.size - 1] = slab
  expect entered(tab) == expected
}

test "a drag's Undo follows its neighbor back down the list, and goes if that's removed" {
  set_time_limit(120s)
  (tab, removed) = (open_study(own), each("Tower", "Slab"))
  drag_slab(tab)
  tab.click(role(:button, removed))
  tab.click("Remove {removed}")
  expect tab.is_visible("Moved Slab.") == (removed == "Tower")
  if removed == "Slab" { return }
  tab.click(newest_undo)
  tab.click(oldest_undo)
  expect entered(tab) == own
}
