// Which fields are open, and the changes to the lists of windows and neighbors.
import widgets/toasts
import ./rules/site { Building, Window, most_buildings, most_windows }
import ./state

pub table Topic | label: Str {
  apartment     | "Apartment"
  neighbors     | "Neighbors"
  wish          | "Buyer’s wish"
}

pub var topic = Topic.apartment

var chosen = 0

// The position of the neighbor whose fields are shown. It stays valid however the list changes.
pub live selected: Int? = if state.site.buildings.is_empty() {
  none
} else {
  min(@chosen, state.site.buildings.size - 1)
}

pub live is_full = state.site.buildings.size == most_buildings

pub fn open(new_topic: Topic) { @topic = new_topic }

pub fn select(index: Int) { (@topic, @chosen) = (:neighbors, index) }

pub fn change_building(index: Int, change: fn(edit Building)) {
  state.change_site(site => if edit site.buildings.get(index) is some(building) {
    change(edit building)
  })
}

pub fn add_building() { insert(state.site.buildings.size, state.site.new_building()) }

pub action remove_building(index: Int) {
  overlap if running

  removed = copy (state.site.buildings.get(index) else return)
  name = copy state.neighbor_names[index]
  state.remove_building(index)
  if await toasts.show_with_button("Removed {name}.", "Undo") { insert(index, removed) }
}

// A removed window or neighbor belongs to its own site, so it can't be put back into another.
task withdraw_undo {
  restart on state.replacements

  remove_building.stop()
  remove_window.stop()
}

fn insert(index: Int, building: Building) {
  if @is_full {
    return toasts.show("There’s only room for {most_buildings} neighbors.", kind: :error)
  }

  at = min(index, state.site.buildings.size)
  state.insert_building(at, building)
  select(at)
}

pub live has_most_windows = state.site.windows.size == most_windows

pub fn select_window(index: Int) {
  @topic = :apartment
  state.choose_window(index)
}

pub fn change_window(index: Int, change: fn(edit Window)) {
  state.change_site(site => if edit site.windows.get(index) is some(window) { change(edit window) })
}

pub fn add_window() {
  insert_window(state.site.windows.size, state.site.new_window())
}

pub action remove_window(index: Int) {
  overlap if running

  removed = copy (state.site.windows.get(index) else return)
  name = copy state.window_names[index]
  state.remove_window(index)
  if await toasts.show_with_button("Removed {name}.", "Undo") { insert_window(index, removed) }
}

fn insert_window(index: Int, window: Window) {
  if @has_most_windows {
    return toasts.show("There’s only room for {most_windows} windows.", kind: :error)
  }

  at = min(index, state.site.windows.size)
  state.insert_window(at, window)
  select_window(at)
}
