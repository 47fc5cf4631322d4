// The parts of a site that come in lists, which are its windows and its neighbors. Both kinds are
// added, named and removed in the same way.
import ./site { Building, Site, Window, most_buildings, most_windows }

pub table Kind | plural: Str | most: Int {
  window       | "windows"   | most_windows
  neighbor     | "neighbors" | most_buildings
}

pub fn Kind.count_in(self, site: Site) -> Int {
  match self {
    :window => site.windows.size
    :neighbor => site.buildings.size
  }
}

// A window or a neighbor, known by its position in the site's list.
pub data Part { kind: Kind, index: Int }

pub fn Part.new(kind: Kind, index: Int) -> Part { Part { kind, index } }

// The first window stays, since everything is measured from it.
pub fn Part.is_removable(self) -> Bool { self != Part(:window, 0) }

pub fn Part.rename_in(self, edit site: Site, name: Text) {
  match @kind {
    :window => site.windows[@index].name = copy name
    :neighbor => site.buildings[@index].name = copy name
  }
}

// Returns what was removed.
pub fn Part.remove_from(self, edit site: Site) -> Loose {
  require @is_removable()

  match @kind {
    :window => :window(site.windows.remove(@index))
    :neighbor => :neighbor(site.buildings.remove(@index))
  }
}

// A window or a neighbor that isn't on a site, because it's new or has been removed.
pub type Loose = window(Window) | neighbor(Building)

pub fn Kind.new_for(self, site: Site) -> Loose {
  match self {
    :window => :window(site.new_window())
    :neighbor => :neighbor(site.new_building())
  }
}

pub fn Loose.kind(self) -> Kind {
  match self {
    :window(_) => :window
    :neighbor(_) => :neighbor
  }
}

pub fn Loose.insert_in(self, edit site: Site, index: Int) {
  match self {
    :window(window) => site.windows.insert(index, window)
    :neighbor(building) => site.buildings.insert(index, building)
  }
}
