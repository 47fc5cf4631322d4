// The list of neighbors, and the fields for one of them.
import icons { Icon }
import ../editing
import ../rules/parts { Part }
import ../rules/site { Building, most_buildings }
import ../state
import ../words
import ./fields { NameField, NumberField }

pub view NeighborsForm() {
  <div class="fields">
    <div class="neighbors" role="group" aria-label="Neighbors">
      for index in 0..state.site.buildings.size {
        <button
          class="small"
          data-tone={words.tone(:blocked(:building(index)))}
          aria-pressed={state.neighbor_index == index}
          on.click={state.choose(Part(:neighbor, index))}
        >
          <span>{state.neighbor_names[index]}</span>
        </button>
      }
      <button
        class="small"
        id="add-neighbor"
        aria-label="Add a neighbor"
        disabled={editing.is_full(:neighbor)}
        on.click={editing.add(:neighbor)}
      >
        <Icon name={icons.plus}/>
        if editing.is_full(:neighbor) { "{most_buildings} at most" } else { "Add" }
      </button>
    </div>
    if state.neighbor_index is some(index) and state.site.buildings.get(index) is some(building) {
      <NeighborFields key={index} index={index} building={building}/>
    } else {
      <p class="hint">"The view is open. Add each building that stands in front of the window."</p>
    }
  </div>
}

view NeighborFields(index: Int, building: Building) {
  <NameField label="Name" part={Part(:neighbor, index)} name={building.name}/>
  <NumberField quantity={:direction} index={index}/>
  <NumberField quantity={:distance} index={index}/>
  <NumberField quantity={:height} index={index}/>
  <NumberField quantity={:width} index={index}/>
  <NumberField quantity={:depth} index={index}/>
  <NumberField quantity={:rotation} index={index}/>
  <p class="hint">
    "Aim from {if state.has_several_windows { state.window_names[0] } else { "the window" }} "
    "at the building’s middle, and measure to its wall. Height is from the street."
  </p>
}
