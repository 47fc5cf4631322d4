// The list of windows, and the fields for one of them.
import icons { Icon }
import ../editing
import ../rules/parts { Part }
import ../rules/site { Window, most_windows }
import ../state
import ./fields { NameField, NumberField }
import ./window_buttons { WindowButtons }

pub view WindowsForm() {
  <div class="windows">
    <WindowButtons label="Windows">
      <button
        class="small"
        aria-label="Add a window"
        disabled={editing.is_full(:window)}
        on.click={editing.add(:window)}
      >
        <Icon name={icons.plus}/>
        if editing.is_full(:window) { "{most_windows} at most" } else { "Add a window" }
      </button>
    </WindowButtons>
  </div>
  <WindowFields key={state.window_index} index={state.window_index} window={state.window}/>
}

view WindowFields(index: Int, window: Window) {
  <NameField label="Window name" part={Part(:window, index)} name={window.name}/>
  <NumberField quantity={:facing} index={index}/>
  <NumberField quantity={:overhang_depth} index={index}/>
  <NumberField quantity={:overhang_width} index={index}/>
  if index > 0 {
    <NumberField quantity={:place_direction} index={index}/>
    <NumberField quantity={:place_distance} index={index}/>
    if state.place_warnings[index] is some(warning) { <p class="hint danger">{warning}</p> }
    <p class="hint">"Its place is measured from {state.window_names[0]}, as the neighbors are."</p>
  }
}
