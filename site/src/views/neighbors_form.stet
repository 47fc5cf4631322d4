// The list of neighbors, and the fields for one of them.
import icons { Icon }
import ../editing
import ../rules/site { Building, most_buildings }
import ../state
import ../words
import ./fields { NumberField }

pub view NeighborsForm() {
  <div class="fields">
    <div class="neighbors" role="group" aria-label="Neighbors">
      for index in 0..state.site.buildings.size {
        <button
          class="small"
          data-tone={words.tone(:blocked(:building(index)))}
          aria-pressed={editing.selected == index}
          on.click={editing.select(index)}
        >
          <span>{state.neighbor_names[index]}</span>
        </button>
      }
      <button
        class="small"
        id="add-neighbor"
        aria-label="Add a neighbor"
        disabled={editing.is_full}
        on.click={editing.add_building()}
      >
        <Icon name={icons.plus}/>
        if editing.is_full { "{most_buildings} at most" } else { "Add" }
      </button>
    </div>
    if editing.selected is some(index) and state.site.buildings.get(index) is some(building) {
      <BuildingFields key={index} index={index} building={building}/>
    } else {
      <p class="hint">"The view is open. Add each building that stands in front of the window."</p>
    }
  </div>
}

view BuildingFields(index: Int, building: Building) {
  live name = state.neighbor_names[index]

  // The next neighbor's button takes this one's place, so a double click mustn't count twice.
  fn remove(event: PointerEvent) {
    if event.click_count <= 1 { editing.remove_building(index) }
  }

  <div class="name">
    <input
      aria-label="Name"
      placeholder="Name"
      maxlength="40"
      value={building.name}
      on.input={editing.change_building(index, it => it.name = copy value)}
    />
    <button class="icon ghost" aria-label="Remove {@name}" on.click={remove(event)}>
      <Icon name={icons.trash}/>
    </button>
  </div>
  <NumberField quantity={:direction} index={index}/>
  <NumberField quantity={:distance} index={index}/>
  <NumberField quantity={:height} index={index}/>
  <NumberField quantity={:width} index={index}/>
  <NumberField quantity={:depth} index={index}/>
  <NumberField quantity={:rotation} index={index}/>
  <p class="hint">
    "Aim from {if state.has_several_windows { state.window_names[0] } else { "the window" }} "
    "at the building’s middle, and measure to its wall. Height is from the street."
  </p>
}
