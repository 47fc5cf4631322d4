import ./samples { open_site, tower }
import ./site { most_buildings, most_windows }

// With so few values, a number is often set to one that it has had before.
table Value | bearing: Int | distance: F64 {
  first     | 180          | 50.0
  second    | 90           | 62.5
  third     | 359          | 7.0
}

type Pick = Int where 0 <= it < 3

type Step =
  | turn(Pick, Value, Value)
  | move(Pick, Value, Value)
  | type_facing(Pick, Value)
  | type_direction(Pick, Value)
  | type_distance(Pick, Value)
  | type_height(Pick, Value)
  | add(Pick)
  | remove(Pick)
  | add_window(Pick)
  | remove_window(Pick)
  | undo(Pick)
  | pass_up(Pick)

// The model knows a window or a neighbor by its name, which is never used twice. It keeps every
// value that each number has had, with the drag that set it, and an Undo strikes that drag's values
// out.
data Version { value: F64, drag: Int? }
type History = Map<Text, List<Version>>

fn numbers(site: Site) -> List<(Text, F64)> {
  site.windows.map(it => ("{it.name} facing", F64(it.facing))) + site.buildings.flat_map(it => {
    [
      ("{it.name} direction", F64(it.bearing)),
      ("{it.name} distance", it.distance),
      ("{it.name} height", it.height),
    ].list()
  })
}

fn record(edit history: History, site: Site, drag: Int?) {
  for (name, value) in numbers(site) {
    edit versions = history.get_or_insert(name, [])
    if versions.last()?.value != value { versions.push(Version { value, drag }) }
  }

  history.retain((name, _) => numbers(site).any(it => it.0 == name))
}

fn latest_drags(history: History) -> List<Int> {
  Set.of(history.values().filter_map(versions => versions.last()?.drag)).keys().sorted()
}

fn slide(edit drags: Drags, edit site: Site, change: fn(edit Site)) {
  before = copy site
  change(edit site)
  drags.note_move(before, site)
}

fn enter(edit drags: Drags, edit site: Site, change: fn(edit Site)) {
  before = copy site
  change(edit site)
  drags.note_entry(before, site)
}

const three = Site {
  ..open_site,
  windows: ["X", "Y", "Z"].map(name => Window { ..open_site.windows[0], name }),
  buildings: ["A", "B", "C"].map(name => Building { ..tower, name }),
}

test "an Undo puts back just what its drag changed, whatever has been done since" (
  steps: List<Step>,
) {
  var site = three, drags = Drags(), history = History(), dragged = 0
  record(edit history, site, none)
  for number, step in steps {
    (size, offers) = (site.buildings.size, drags.undoable())
    windows = site.windows.size
    match step {
      :turn(i, via, to) if i < windows => for value in [via, to] {
        slide(edit drags, edit site, it => it.windows[i].facing = value.bearing)
      }
      :move(i, direction, distance) if i < size => for bearing in [1, direction.bearing] {
        slide(edit drags, edit site, it => {
          (it.buildings[i].bearing, it.buildings[i].distance) = (bearing, distance.distance)
        })
      }
      :type_facing(i, to) if i < windows =>
        enter(edit drags, edit site, it => it.windows[i].facing = to.bearing)
      :type_direction(i, to) if i < size =>
        enter(edit drags, edit site, it => it.buildings[i].bearing = to.bearing)
      :type_distance(i, to) if i < size =>
        enter(edit drags, edit site, it => it.buildings[i].distance = to.distance)
      :type_height(i, to) if i < size =>
        enter(edit drags, edit site, it => it.buildings[i].height = to.distance)
      :add(i) if i <= size and size < most_buildings => {
        site.buildings.insert(i, Building { ..tower, name: "{number}" })
        drags.note_insertion(Part(:neighbor, i))
      }
      :remove(i) if i < size => {
        site.buildings.remove(i)
        drags.note_removal(Part(:neighbor, i))
      }
      :add_window(i) if i < windows < most_windows => {
        site.windows.insert(i + 1, Window { ..site.windows[0], name: "{number}" })
        drags.note_insertion(Part(:window, i + 1))
      }
      :remove_window(i) if i + 1 < windows => {
        site.windows.remove(i + 1)
        drags.note_removal(Part(:window, i + 1))
      }
      :undo(i) if i < offers.size => {
        drags.undo(offers[i].drag, edit site)
        for _, edit versions in history { versions.retain(it => it.drag != offers[i].drag) }
        for (name, value) in numbers(site) { expect history[name].last()?.value == value }
      }
      :pass_up(i) if i < offers.size => {
        drags.keep(offers[i].drag)
        for _, edit versions in history {
          for edit it in versions {
            if it.drag == offers[i].drag { it.drag = none }
          }
        }
      }
      else => continue
    }

    if step is :turn(_, _, _) | :move(_, _, _) {
      drags.finish(site)
      record(edit history, site, dragged)
      dragged += 1
    } else {
      record(edit history, site, none)
    }

    expect drags.undoable().map(it => it.drag) == latest_drags(history)
  }
}

test "two drags that are both undone leave nothing behind, even if the first is undone first" {
  var site = three, drags = Drags()
  for bearing in [90, 100] {
    slide(edit drags, edit site, it => {
      (it.buildings[0].bearing, it.buildings[0].distance) = (bearing, 7.0)
    })

    drags.finish(site)
  }

  drags.undo(0, edit site)
  expect (site.buildings[0].bearing, site.buildings[0].distance) == (100, 50.0)
  drags.undo(1, edit site)
  expect site == three
}
