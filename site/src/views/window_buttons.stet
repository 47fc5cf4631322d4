// A button to choose each window. The skyline and the fields both show the one that's chosen.
import ../rules/parts { Part }
import ../state
import ./key { Letter }

// `prefix` comes before each name for a screen reader.
pub view WindowButtons(label: Str, prefix: Str = "", children: view() = view() {}) {
  <div class="window-buttons" role="group" aria-label={label}>
    for index, name in state.window_names key index {
      <button
        class="small"
        aria-label="{prefix}{name}"
        aria-pressed={state.window_index == index}
        on.click={state.choose(Part(:window, index))}
      >
        if state.has_several_windows { <Letter index={index}/> }
        <span>{name}</span>
      </button>
    }
    children()
  </div>
}
