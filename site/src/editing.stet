// Which fields are open, and the changes to the lists of windows and neighbors.
import widgets/toasts
import ./rules/parts { Kind, Loose, Part }
import ./state

pub table Topic | label: Str {
  apartment     | "Apartment"
  neighbors     | "Neighbors"
  wish          | "Buyer’s wish"
}

pub var topic = Topic.apartment

pub fn open(new_topic: Topic) { @topic = new_topic }

// Chooses a window or a neighbor, and opens the tab that has its fields.
pub fn show_fields(part: Part) {
  @topic = match part.kind {
    :window => :apartment
    :neighbor => :neighbors
  }

  state.choose(part)
}

pub fn is_full(kind: Kind) -> Bool { kind.count_in(state.site) == kind.most }

pub fn add(kind: Kind) { insert(kind.count_in(state.site), kind.new_for(state.site)) }

pub action remove(part: Part) {
  overlap if running

  name = copy (state.shown_names(part.kind).get(part.index) else return)
  removed = state.remove_part(part)
  if await toasts.show_with_button("Removed {name}.", "Undo") { insert(part.index, removed) }
}

// A removed window or neighbor belongs to its own site, so it can't be put back into another.
task withdraw_undo {
  restart on state.replacements

  remove.stop()
}

fn insert(index: Int, loose: Loose) {
  kind = loose.kind()
  if is_full(kind) {
    return toasts.show("There’s only room for {kind.most} {kind.plural}.", kind: :error)
  }

  at = min(index, kind.count_in(state.site))
  state.insert_part(at, loose)
  show_fields(Part(kind, at))
}
