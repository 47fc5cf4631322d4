// The fields for the apartment itself.
import ../state
import ./fields { NumberField }
import ./windows_form { WindowsForm }

pub view ApartmentForm() {
  live site = state.site

  <div class="fields">
    <NumberField quantity={:latitude}/>
    <NumberField quantity={:floor}/>
    <NumberField quantity={:top_floor}/>
    <NumberField quantity={:floor_height}/>
    <label>
      <input
        type="checkbox"
        role="switch"
        checked={@site.has_top_overhang}
        on.change={state.change_site(it => it.has_top_overhang = checked)}
      />
      "Top floor has an overhang"
    </label>
    <p class="hint">
      "South of the equator, latitude is negative. Floor 1 is at street level, so this window is "
      "{@site.elevation(state.floor).to_fixed(1)} m up. "
      if state.has_overhang { "The overhang is the balcony above it." } else { "It has open sky." }
    </p>
    <WindowsForm/>
  </div>
}
