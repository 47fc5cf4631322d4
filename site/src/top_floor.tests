// The switch for the top floor's overhang. The figures are the owner's.
import test_tabs { BrowserTab, css, open_tab }
import ./rules/samples { spire_site }
import ./rules/study { Study, example }
import ./rules/wish { Wish }
import ./views/steps { enter, link_to, open_copied_link, open_saved, open_study }

with test_tabs

const switch = "Top floor has an overhang"
const summer = Wish { ..example.wish, season: :summer }

fn expect_penthouse(tab: BrowserTab) {
  expect not tab.is_checked(switch)
  expect tab.texts(css(".verdict h2")) == ["Floor 32 is the lowest that meets the wish"]
  tab.click("21 Jun")
  enter(tab, "Floor", "32")
  expect tab.texts(css(".periods li")) == ["09:05–17:45 8 h 40 min"]
  expect tab.texts(css(".shares li")) == ["Direct sun 8 h 40 min", "Own wall 6 h 36 min"]
  enter(tab, "Floor", "31")
  expect tab.texts(css(".periods li")) == ["15:44–17:45 2 h 1 min"]
  expect tab.texts(css("#this-floor strong")) == ["Floor 31 falls short on 71 of 92 days."]
}

test "a penthouse meets a wish for summer sun, also after a reload and from a link" {
  set_time_limit(120s)
  tab = open_study(Study { ..example, wish: summer })
  expect tab.is_checked(switch) and tab.is_visible("No floor meets the wish")
  tab.click(switch)
  expect_penthouse(tab)
  tab.reload()
  expect_penthouse(tab)
  expect_penthouse(open_copied_link(tab))
}

test "an open top floor that loses sun to a spire isn't said to clear the neighbors" {
  tab = open_study(Study { site: spire_site, floor: 10, wish: summer })
  expect tab.texts(css(".verdict h2, #clearance strong"))
    == ["No floor meets the wish", "Every floor clears the neighbors."]
  tab.click(switch)
  expect tab.texts(css(".verdict h2, #clearance strong")) == [
    "Floor 10 is the lowest that meets the wish",
    "Floor 1 clears the neighbors, but the top floor doesn’t.",
  ]
  tab.click("21 Jun")
  expect tab.texts(css(".periods strong")) == ["07:48–11:39", "12:21–16:12"]
  expect tab.texts(css(".shares [data-tone=building-0]")) == ["Spire 42 min"]
}

test "a link or a saved study from before there was a switch has it on" {
  earlier = """
    \{"site":\{"latitude":43.7,"facing":195,"floors":20,"floor_height":3.0,
    "balcony":\{"depth":1.2,"width":4.0},"buildings":[]},"floor":20,
    "wish":\{"minutes":240,"hours":\{"from":0,"to":1440},"season":"summer",
    "dates":\{"first":305,"last":90}}}
    """

  is_link = each(true, false)
  tab = if is_link { open_tab(link_to(earlier)) } else { open_saved(earlier) }
  expect tab.value("Top floor") == "20" and tab.is_checked(switch)
  expect tab.is_visible("No floor meets the wish")
}
