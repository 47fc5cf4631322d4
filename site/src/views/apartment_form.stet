// The fields for the apartment itself.
import ../rules/compass { nearest_bearing }
import ../rules/site { most_floors }
import ../state
import ../words
import ./fields { Limits, NumberField, bearings }

const latitudes = Limits { low: -90.0, high: 90.0, slider: (-70.0, 70.0), step: 0.1 }

const floor_counts = Limits {
  low: 1.0,
  high: F64(most_floors),
  slider: (1.0, 80.0),
  is_whole: true,
}

const floor_heights = Limits { low: 2.0, high: 8.0, slider: (2.4, 4.5), step: 0.05 }
const balcony_depths = Limits { low: 0.0, high: 10.0, slider: (0.0, 4.0), step: 0.1 }
const balcony_widths = Limits { low: 1.0, high: 100.0, slider: (1.0, 15.0), step: 0.5 }

pub view ApartmentForm() {
  live site = state.site
  live top = F64(@site.floors)

  <div class="fields">
    <NumberField
      label="Latitude"
      number={@site.latitude}
      unit="°"
      limits={latitudes}
      on.change={state.change_site(it => it.latitude = value)}
    />
    <NumberField
      label="Window faces"
      number={F64(state.window.facing)}
      unit="° {words.compass_point(state.window.facing)}"
      limits={bearings}
      on.change={state.change_site(it => it.windows[0].facing = nearest_bearing(value))}
    />
    <NumberField
      label="Floor"
      number={F64(state.floor)}
      limits={Limits { low: 1.0, high: @top, slider: (1.0, @top), is_whole: true }}
      on.change={state.set_floor(value.to_int_clamped())}
    />
    <NumberField
      label="Top floor"
      number={@top}
      limits={floor_counts}
      on.change={state.change_site(it => it.floors = value.to_int_clamped())}
    />
    <NumberField
      label="Floor to floor"
      number={@site.floor_height}
      unit="m"
      limits={floor_heights}
      on.change={state.change_site(it => it.floor_height = value)}
    />
    <NumberField
      label="Overhang depth"
      number={state.window.balcony.depth}
      unit="m"
      limits={balcony_depths}
      on.change={state.change_site(it => it.windows[0].balcony.depth = value)}
    />
    <NumberField
      label="Overhang width"
      number={state.window.balcony.width}
      unit="m"
      limits={balcony_widths}
      on.change={state.change_site(it => it.windows[0].balcony.width = value)}
    />
    <label>
      <input
        type="checkbox"
        role="switch"
        checked={@site.has_top_overhang}
        on.change={state.change_site(it => it.has_top_overhang = checked)}
      />
      "Top floor has an overhang"
    </label>
    <p class="hint">
      "South of the equator, latitude is negative. Floor 1 is at street level, so this window is "
      "{@site.elevation(state.floor).to_fixed(1)} m up. "
      if state.has_overhang { "The overhang is the balcony above it." } else { "It has open sky." }
    </p>
  </div>
}
