// The list of neighbors, and the fields for one of them.
import icons { Icon }
import ../editing
import ../rules/compass { nearest_bearing }
import ../rules/site { Building, most_buildings }
import ../state
import ../words
import ./fields { Limits, NumberField, bearings }

const distances = Limits { low: 1.0, high: 1000.0, slider: (5.0, 250.0) }
const heights = Limits { low: 1.0, high: 1000.0, slider: (3.0, 250.0) }
const sides = Limits { low: 1.0, high: 1000.0, slider: (5.0, 120.0) }
const rotations = Limits { ..bearings, slider: (0.0, 179.0) }

pub view NeighborsForm() {
  <div class="fields">
    <div class="neighbors" role="group" aria-label="Neighbors">
      for index in 0..state.site.buildings.size {
        <button
          class="small"
          data-tone={words.tone(:blocked(:building(index)))}
          aria-pressed={editing.selected == index}
          on.click={editing.select(index)}
        >
          <span>{state.neighbor_names[index]}</span>
        </button>
      }
      <button
        class="small"
        id="add-neighbor"
        aria-label="Add a neighbor"
        disabled={editing.is_full}
        on.click={editing.add_building()}
      >
        <Icon name={icons.plus}/>
        if editing.is_full { "{most_buildings} at most" } else { "Add" }
      </button>
    </div>
    if editing.selected is some(index) and state.site.buildings.get(index) is some(building) {
      <BuildingFields key={index} index={index} building={building}/>
    } else {
      <p class="hint">"The view is open. Add each building that stands in front of the window."</p>
    }
  </div>
}

view BuildingFields(index: Int, building: Building) {
  live name = state.neighbor_names[index]

  // The next neighbor's button takes this one's place, so a double click mustn't count twice.
  fn remove(event: PointerEvent) {
    if event.click_count <= 1 { editing.remove_building(index) }
  }

  <div class="name">
    <input
      aria-label="Name"
      placeholder="Name"
      maxlength="40"
      value={building.name}
      on.input={editing.change_building(index, it => it.name = copy value)}
    />
    <button class="icon ghost" aria-label="Remove {@name}" on.click={remove(event)}>
      <Icon name={icons.trash}/>
    </button>
  </div>
  <NumberField
    quantity={:direction}
    owner={@name}
    unit="° {words.compass_point(building.bearing)}"
    limits={bearings}
    on.change={editing.change_building(index, it => it.bearing = nearest_bearing(value))}
  />
  <NumberField
    quantity={:distance}
    owner={@name}
    unit="m"
    limits={distances}
    on.change={editing.change_building(index, it => it.distance = value)}
  />
  <NumberField
    quantity={:height}
    owner={@name}
    unit="m"
    limits={heights}
    on.change={editing.change_building(index, it => it.height = value)}
  />
  <NumberField
    quantity={:width}
    owner={@name}
    unit="m"
    limits={sides}
    on.change={editing.change_building(index, it => it.width = value)}
  />
  <NumberField
    quantity={:depth}
    owner={@name}
    unit="m"
    limits={sides}
    on.change={editing.change_building(index, it => it.depth = value)}
  />
  <NumberField
    quantity={:rotation}
    owner={@name}
    unit="°"
    limits={rotations}
    on.change={editing.change_building(index, it => it.rotation = nearest_bearing(value))}
  />
  <p class="hint">
    "Aim from {if state.has_several_windows { state.window_names[0] } else { "the window" }} "
    "at the building’s middle, and measure to its wall. Height is from the street."
  </p>
}
