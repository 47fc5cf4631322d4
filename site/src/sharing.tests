import test_tabs { css, open_blank_tab, open_tab, role, wait }
import ./views/steps { enter, link_to, notices, oldest_undo, open_copied_link, open_saved }

with test_tabs

test "what's entered is still there after a reload, and in another tab" {
  (tab, other) = (open_tab("/"), open_tab("/"))
  enter(tab, "Latitude", "55")
  enter(other, "Floor", "20")
  tab.reload()
  expect (tab.value("Latitude"), tab.value("Floor")) == ("55", "20")
}

test "a neighbor that's being edited can be removed in another tab" {
  (tab, other) = (open_tab("/"), open_tab("/"))
  for it in [tab, other] {
    it.click(role(:tab, "Neighbors"))
    it.click(role(:button, "Beacon Point"))
  }

  other.click("Remove Beacon Point")
  expect tab.value("Name") == "Quay House"
}

test "a copied link shows the same answer on the buyer's phone, and their changes last" {
  tab = open_tab("/")
  tab.click(role(:tab, "Neighbors"))
  tab.type("Name", "Tour Élan & #2")
  enter(tab, "Height", "40")

  phone = open_copied_link(tab)
  shown = css(".verdict, .skyline .name, .key")
  expect phone.texts(shown) == tab.texts(shown)
  expect phone.texts(css(".key li"))[0] == "1 Tour Élan & #2"
  enter(phone, "Floor", "3")
  phone.reload()
  expect phone.value("Floor") == "3"
}

test "opening a link can be undone" {
  tab = open_tab("/")
  enter(tab, "Floor", "5")
  tab.visit(link_to(json.encode(Study { ..example, floor: 25 })))
  tab.click("Open the link")
  expect tab.value("Floor") == "25"
  tab.click("Undo")
  expect tab.value("Floor") == "5"
}

test "a link that's turned down isn't offered again" {
  tab = open_tab("/")
  enter(tab, "Floor", "5")
  tab.visit(link_to(json.encode(Study { ..example, floor: 25 })))
  tab.click("Keep what’s entered")
  tab.reload()
  expect tab.value("Floor") == "5" and not tab.is_visible("Open the link")
}

test "a look at a link in another tab doesn't lose what the agent has entered" {
  tab = open_tab("/")
  enter(tab, "Latitude", "55")
  open_tab(link_to(json.encode(Study { ..example, floor: 25 }))).close()
  expect tab.value("Latitude") == "55"
}

type Neglect = waiting | hiding | reloading | going_back | escaping | closing

test "a link replaces no entries by itself, however it's opened and left" {
  set_time_limit(120s)
  entries = json.encode(Study { ..example, floor: 5 })
  (tab, witness) = (open_blank_tab(), open_blank_tab())
  tab.store(:local, "study", entries)
  (was_open, neglect) = (each(true, false), each(Neglect.all))
  if was_open { tab.visit("/") }
  tab.visit(link_to(json.encode(Study { ..example, floor: 25 })))
  expect tab.is_visible("Open the apartment in this link?")
  match neglect {
    :waiting => {}
    :hiding => tab.hide()
    :reloading => tab.reload()
    :going_back => if was_open { tab.back() }
    :escaping => tab.press("escape")
    :closing => tab.close()
  }

  wait(1m)
  expect witness.stored(:local, "study") == entries
}

test "a link that's cut short, or has a floor above the roof, is refused" {
  whole = json.encode(example)
  tab = open_tab(
    each(link_to(whole).first_bytes(90), link_to(whole.replace(`"floor":12`, `"floor":33`)))
  )
  expect tab.is_visible("That link is damaged, so it wasn’t opened.")
  expect tab.value("Floor") == "12"
}

test "starting over can be undone, even if it's pressed twice" {
  tab = open_tab("/")
  enter(tab, "Floor", "5")
  tab.click("Start over")
  tab.click("Start over")
  expect tab.value("Floor") == "12"
  tab.click("Undo")
  expect tab.value("Floor") == "5"
}

test "undoing a fresh start doesn't lose what has been entered since" {
  tab = open_tab("/")
  enter(tab, "Floor", "5")
  tab.click("Start over")
  enter(tab, "Latitude", "55")
  tab.click("Undo")
  expect (tab.value("Floor"), tab.value("Latitude")) == ("5", "43.7")
  tab.click("Undo")
  expect (tab.value("Floor"), tab.value("Latitude")) == ("12", "55")
}

test "after a fresh start, undoing an earlier removal doesn't put a neighbor there twice" {
  tab = open_tab("/")
  tab.click(role(:tab, "Neighbors"))
  tab.click("Remove Harbor Tower")
  tab.click("Start over")
  if tab.is_visible("Removed Harbor Tower.") { tab.click(oldest_undo) }
  expect tab.stored(:local, "study") == json.encode(example)
}

test "a fresh start withdraws the Undo of every removal" {
  tab = open_tab("/")
  tab.click(role(:tab, "Neighbors"))
  tab.click("Remove Harbor Tower")
  tab.click("Remove The Maltings")
  expect tab.count("Undo") == 2
  tab.click("Start over")
  expect notices(tab) == ["Went back to the example."]
}

test "the page still works when nothing can be saved" {
  tab = open_tab("/")
  tab.set_storage_full(true)
  tab.click("Up a floor")
  tab.click("Up a floor")
  expect tab.value("Floor") == "14"
}

const unreadable =
  "The study that was saved in this browser couldn’t be read, so this is the example."

test "a saved study that can't be read is reported, and the example is shown" {
  whole = json.encode(Study { ..example, floor: 5 })
  tab = open_saved(each(whole.first_bytes(90), "", whole.replace(`"floor":5`, `"floor":33`)))
  expect tab.texts(role(:alert)) == [unreadable]
  expect tab.value("Floor") == "12"
}

test "a first visit has no such report, and nor does a study that can be read" {
  expect open_tab("/").count(role(:alert)) == 0
  expect open_saved(json.encode(Study { ..example, floor: 5 })).count(role(:alert)) == 0
}

test "the report goes once the page shows something other than the example" {
  tab = open_saved(json.encode(example).first_bytes(90))
  tab.set_storage_full(each(false, true))
  if each(false, true) {
    tab.click("Up a floor")
  } else {
    tab.visit(link_to(json.encode(Study { ..example, floor: 13 })))
  }

  expect tab.value("Floor") == "13" and not tab.is_visible(unreadable)
}

// The last build with one window wrote this, for the example with an open top floor.
const one_window_study = """
  \{"site":\{"latitude":43.7,"facing":195,"floors":32,"floor_height":3,
  "balcony":\{"depth":1.2,"width":4,"is_over_top_floor":false},"buildings":[
  \{"name":"Harbor Tower","bearing":168,"distance":62,"width":30,"depth":26,"height":112,"rotation":15},
  \{"name":"The Maltings","bearing":212,"distance":55,"width":44,"depth":20,"height":64,"rotation":15},
  \{"name":"Quay House","bearing":128,"distance":48,"width":28,"depth":24,"height":42,"rotation":15},
  \{"name":"Beacon Point","bearing":254,"distance":84,"width":26,"depth":26,"height":88,"rotation":15}]},
  "floor":12,"wish":\{"minutes":240,"hours":\{"from":0,"to":1440},"season":"winter",
  "dates":\{"first":305,"last":90}}}
  """

test "a link or a saved study from before there were several windows has one, and its answers" {
  tab = if each(true, false) {
    open_tab(link_to(one_window_study))
  } else {
    open_saved(one_window_study)
  }

  expect tab.texts(css(".verdict h2, #day h2"))
    == ["Floor 16 is the lowest that meets the wish", "2 h 31 min of sun on 21 December"]
  tab.click("Up a floor")
  var expected = Study { ..example, floor: 13 }
  expected.site.has_top_overhang = false
  expect tab.stored(:local, "study") == json.encode(expected)
}

test "a link is refused if it has no window, or five, or a place that can't be entered" {
  whole = json.encode(example)
  first = whole.cut_text(`"windows":[`).1?.cut(']').0 else panic("the example has a window")
  away = first.replace(`"distance":0`, `"distance":51`)
  (windows, is_sound) = each(
    ("", false),
    (List.filled(4, first).join(","), true),
    (List.filled(5, first).join(","), false),
    (away.replace("51", "5"), false),
    ("{first},{away.replace("51", "50")}", true),
    ("{first},{away}", false),
  )
  tab = open_tab(link_to(whole.replace(first, windows)))
  expect tab.is_visible("That link is damaged, so it wasn’t opened.") != is_sound
}
