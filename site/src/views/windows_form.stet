// The list of windows, and the fields for one of them.
import icons { Icon }
import ../editing
import ../rules/site { Window, most_windows }
import ../state
import ./fields { NumberField }
import ./window_buttons { WindowButtons }

pub view WindowsForm() {
  <div class="windows">
    <WindowButtons label="Windows">
      <button
        class="small"
        aria-label="Add a window"
        disabled={editing.has_most_windows}
        on.click={editing.add_window()}
      >
        <Icon name={icons.plus}/>
        if editing.has_most_windows { "{most_windows} at most" } else { "Add a window" }
      </button>
    </WindowButtons>
  </div>
  <WindowFields key={state.window_index} index={state.window_index} window={state.window}/>
}

view WindowFields(index: Int, window: Window) {
  live name = state.window_names[index]

  // The next window's button takes this one's place, so a double click mustn't count twice.
  fn remove(event: PointerEvent) {
    if event.click_count <= 1 { editing.remove_window(index) }
  }

  <div class="name">
    <input
      aria-label="Window name"
      placeholder="Name"
      maxlength="40"
      value={window.name}
      on.input={editing.change_window(index, it => it.name = copy value)}
    />
    if index > 0 {
      <button class="icon ghost" aria-label="Remove {@name}" on.click={remove(event)}>
        <Icon name={icons.trash}/>
      </button>
    }
  </div>
  <NumberField quantity={:facing} index={index}/>
  <NumberField quantity={:overhang_depth} index={index}/>
  <NumberField quantity={:overhang_width} index={index}/>
  if index > 0 {
    <NumberField quantity={:place_direction} index={index}/>
    <NumberField quantity={:place_distance} index={index}/>
    if state.place_warnings[index] is some(warning) { <p class="hint danger">{warning}</p> }
    <p class="hint">"Its place is measured from {state.window_names[0]}, as the neighbors are."</p>
  }
}
