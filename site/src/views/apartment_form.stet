// The fields for the apartment itself.
import ../rules/site { most_floors }
import ../state
import ./fields { Limits, NumberField }
import ./windows_form { WindowsForm }

const latitudes = Limits { low: -90.0, high: 90.0, slider: (-70.0, 70.0), step: 0.1 }

const floor_counts = Limits {
  low: 1.0,
  high: F64(most_floors),
  slider: (1.0, 80.0),
  is_whole: true,
}

const floor_heights = Limits { low: 2.0, high: 8.0, slider: (2.4, 4.5), step: 0.05 }

pub view ApartmentForm() {
  live site = state.site
  live top = F64(@site.floors)

  <div class="fields">
    <NumberField
      quantity={:latitude}
      unit="°"
      limits={latitudes}
      on.change={state.change_site(it => it.latitude = value)}
    />
    <NumberField
      quantity={:floor}
      limits={Limits { low: 1.0, high: @top, slider: (1.0, @top), is_whole: true }}
      on.change={state.set_floor(value.to_int_clamped())}
    />
    <NumberField
      quantity={:top_floor}
      limits={floor_counts}
      on.change={state.change_site(it => it.floors = value.to_int_clamped())}
    />
    <NumberField
      quantity={:floor_height}
      unit="m"
      limits={floor_heights}
      on.change={state.change_site(it => it.floor_height = value)}
    />
    <label>
      <input
        type="checkbox"
        role="switch"
        checked={@site.has_top_overhang}
        on.change={state.change_site(it => it.has_top_overhang = checked)}
      />
      "Top floor has an overhang"
    </label>
    <p class="hint">
      "South of the equator, latitude is negative. Floor 1 is at street level, so this window is "
      "{@site.elevation(state.floor).to_fixed(1)} m up. "
      if state.has_overhang { "The overhang is the balcony above it." } else { "It has open sky." }
    </p>
    <WindowsForm/>
  </div>
}
