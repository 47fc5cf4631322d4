// The list of windows, and the fields for one of them.
import icons { Icon }
import ../editing
import ../rules/compass { nearest_bearing }
import ../rules/site { Window, most_windows }
import ../state
import ../words
import ./fields { Limits, NumberField, bearings }
import ./window_buttons { WindowButtons }

const balcony_depths = Limits { low: 0.0, high: 10.0, slider: (0.0, 4.0), step: 0.1 }
const balcony_widths = Limits { low: 1.0, high: 100.0, slider: (1.0, 15.0), step: 0.5 }
const distances = Limits { low: 0.0, high: 50.0, slider: (0.0, 50.0), step: 0.5 }

pub view WindowsForm() {
  <div class="windows">
    <WindowButtons label="Windows">
      <button
        class="small"
        aria-label="Add a window"
        disabled={editing.has_most_windows}
        on.click={editing.add_window()}
      >
        <Icon name={icons.plus}/>
        if editing.has_most_windows { "{most_windows} at most" } else { "Add a window" }
      </button>
    </WindowButtons>
  </div>
  <WindowFields key={state.window_index} index={state.window_index} window={state.window}/>
}

view WindowFields(index: Int, window: Window) {
  live name = state.window_names[index]

  // The next window's button takes this one's place, so a double click mustn't count twice.
  fn remove(event: PointerEvent) {
    if event.click_count <= 1 { editing.remove_window(index) }
  }

  <div class="name">
    <input
      aria-label="Window name"
      placeholder="Name"
      maxlength="40"
      value={window.name}
      on.input={editing.change_window(index, it => it.name = copy value)}
    />
    if index > 0 {
      <button class="icon ghost" aria-label="Remove {@name}" on.click={remove(event)}>
        <Icon name={icons.trash}/>
      </button>
    }
  </div>
  <NumberField
    quantity={:facing}
    owner={@name}
    unit="° {words.compass_point(window.facing)}"
    limits={bearings}
    on.change={editing.change_window(index, it => it.facing = nearest_bearing(value))}
  />
  <NumberField
    quantity={:overhang_depth}
    owner={@name}
    unit="m"
    limits={balcony_depths}
    on.change={editing.change_window(index, it => it.balcony.depth = value)}
  />
  <NumberField
    quantity={:overhang_width}
    owner={@name}
    unit="m"
    limits={balcony_widths}
    on.change={editing.change_window(index, it => it.balcony.width = value)}
  />
  if index > 0 {
    <NumberField
      quantity={:place_direction}
      owner={@name}
      unit="° {words.compass_point(window.bearing)}"
      limits={bearings}
      on.change={editing.change_window(index, it => it.bearing = nearest_bearing(value))}
    />
    <NumberField
      quantity={:place_distance}
      owner={@name}
      unit="m"
      limits={distances}
      on.change={editing.change_window(index, it => it.distance = value)}
    />
    if state.place_warnings[index] is some(warning) { <p class="hint danger">{warning}</p> }
    <p class="hint">"Its place is measured from {state.window_names[0]}, as the neighbors are."</p>
  }
}
