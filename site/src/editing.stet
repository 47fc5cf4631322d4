// Which fields are open, and the changes to the list of neighbors.
import widgets/toasts
import ./rules/site { Building, most_buildings }
import ./state

pub table Topic | label: Str {
  apartment     | "Apartment"
  neighbors     | "Neighbors"
  wish          | "Buyer’s wish"
}

pub var topic = Topic.apartment

var chosen = 0

// The position of the neighbor whose fields are shown. It stays valid however the list changes.
pub live selected: Int? = if state.site.buildings.is_empty() {
  none
} else {
  min(@chosen, state.site.buildings.size - 1)
}

pub live is_full = state.site.buildings.size == most_buildings

pub fn open(new_topic: Topic) { @topic = new_topic }

pub fn select(index: Int) { (@topic, @chosen) = (:neighbors, index) }

pub fn change_building(index: Int, change: fn(edit Building)) {
  state.change_site(site => if edit site.buildings.get(index) is some(building) {
    change(edit building)
  })
}

pub fn add_building() { insert(state.site.buildings.size, state.site.new_building()) }

pub action remove_building(index: Int) {
  overlap if running

  removed = copy (state.site.buildings.get(index) else return)
  name = copy state.neighbor_names[index]
  state.remove_building(index)
  if await toasts.show_with_button("Removed {name}.", "Undo") { insert(index, removed) }
}

// A removed neighbor belongs to its own site, so it can't be put back into another.
task withdraw_undo {
  restart on state.replacements

  remove_building.stop()
}

fn insert(index: Int, building: Building) {
  if @is_full {
    return toasts.show("There’s only room for {most_buildings} neighbors.", kind: :error)
  }

  at = min(index, state.site.buildings.size)
  state.insert_building(at, building)
  select(at)
}
