// What each drag on the plan has changed, so that it can be undone and nothing else is lost.
import ./compass { nearest_bearing }
import ./parts { Part }
import ./site { Building, Site, Window }

// A number that a drag can change.
type Measure = facing(Int) | direction(Int) | distance(Int)

fn Measure.part(self) -> Part {
  match self {
    :facing(index) => Part(:window, index)
    :direction(index) | :distance(index) => Part(:neighbor, index)
  }
}

fn Measure.at(self, site: Site) -> F64? {
  match self {
    :facing(index) => F64(try site.windows.get(index)?.facing)
    :direction(index) => F64(try site.buildings.get(index)?.bearing)
    :distance(index) => site.buildings.get(index)?.distance
  }
}

data Change { drag: Int, measure: Measure, before: F64 }

// Drags are numbered as they're made, and `current` is the one that's under way or comes next.
// `changes` has those that could still be put back, oldest first.
pub type Drags { changes: List<Change> = [], current: Int = 0 }

pub fn Drags.new() -> Drags { Drags {} }

pub fn Drags.note_move(edit self, before: Site, after: Site) {
  var measures = List.filled_by(before.windows.size, index => Measure.facing(index))
  for index in 0..before.buildings.size { measures.extend([:direction(index), :distance(index)]) }
  for measure in measures {
    if measure.at(before) is some(value)
        and measure.at(after) != value
        and not @changes.any(it => it.drag == @current and it.measure == measure) {
      @changes.push(Change { drag: @current, measure, before: value })
    }
  }
}

// A number that has come back to where it began wasn't changed.
pub fn Drags.finish(edit self, site: Site) {
  drag = @current
  @changes.retain(it => it.drag != drag or it.measure.at(site) != it.before)
  @current += 1
}

// Once a number has been entered, no earlier drag can take it back.
pub fn Drags.note_entry(edit self, before: Site, after: Site) {
  require before.buildings.size == after.buildings.size
    and before.windows.size == after.windows.size
  claim every it in @changes { it.measure.at(before) == it.measure.at(after) }

  @changes.retain(it => it.measure.at(before) == it.measure.at(after))
}

pub fn Drags.note_insertion(edit self, part: Part) { @shift(part, 1) }

pub fn Drags.note_removal(edit self, part: Part) {
  @changes.retain(it => it.measure.part() != part)
  @shift(part, -1)
}

fn Drags.shift(edit self, from: Part, places: Int) {
  for edit change in @changes {
    part = change.measure.part()
    if part.kind != from.kind or part.index < from.index { continue }
    change.measure = match change.measure {
      :facing(index) => :facing(index + places)
      :direction(index) => :direction(index + places)
      :distance(index) => :distance(index + places)
    }
  }
}

pub data Undoable { key drag: Int, part: Part }

// The finished drags that have something to put back. One that a later drag has overwritten is left
// out until that's undone.
pub fn Drags.undoable(self) -> List<Undoable> {
  var found = List<Undoable>()
  for at, change in @changes {
    if change.drag == @current or found.last()?.drag == change.drag { continue }
    if @changes[at + 1..].any(later => later.measure == change.measure) { continue }
    found.push(Undoable { drag: change.drag, part: change.measure.part() })
  }

  found
}

pub fn Drags.undo(edit self, drag: Int, edit site: Site) {
  // Of the numbers that a drag can change, it only touches those that this drag did.
  claim every measure: Measure {
    measure.at(site) == measure.at(old site)
      or (old @changes).any(it => it.drag == drag and it.measure == measure)
  }

  // It touches nothing else.
  claim differ_only_in_measures(site, old site)

  for change in @changes.filter(it => it.drag == drag) {
    // A later drag's number stays, but its Undo mustn't bring back this one's.
    if @changes.find_where(it => it.measure == change.measure and it.drag > drag) is some(later) {
      @changes[later].before = change.before
      continue
    }

    match change.measure {
      :facing(index) => site.windows[index].facing = nearest_bearing(change.before)
      :direction(index) => site.buildings[index].bearing = nearest_bearing(change.before)
      :distance(index) => site.buildings[index].distance = change.before
    }
  }

  @changes.retain(it => it.drag != drag)
}

spec fn differ_only_in_measures(site: Site, other: Site) -> Bool {
  site == Site { ..other, windows: site.windows, buildings: site.buildings }
    and site.windows.size == other.windows.size
    and site.buildings.size == other.buildings.size
    and every i, it in site.windows { it == Window { ..other.windows[i], facing: it.facing } }
    and every i, it in site.buildings {
      it == Building { ..other.buildings[i], bearing: it.bearing, distance: it.distance }
    }
}

// A drag whose Undo is passed up counts as an entry.
pub fn Drags.keep(edit self, drag: Int) {
  kept = @changes.filter(it => it.drag == drag).map(it => it.measure)
  @changes.retain(it => it.drag > drag or not kept.has(it.measure))
}
