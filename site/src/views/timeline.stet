// The chosen window's day as a strip under the skyline, which is also the slider for the time.
import icons { Icon }
import ../rules/calendar { minutes_in_day }
import ../state
import ../words
import ./sliders { Slider }

pub view Timeline() {
  live others_in_sun = state.window_lights.count(it => it == :sunny)
    - (if state.window_light == :sunny { 1 } else { 0 })

  <div class="timeline">
    <button
      class="icon"
      aria-label={if state.play.running { "Pause" } else { "Play the day" }}
      disabled={state.daylight.total == 0}
      on.click={if state.play.running { state.pause() } else { state.play() }}
    >
      <Icon name={if state.play.running { icons.pause } else { icons.play }}/>
    </button>
    <p class="now">
      <strong>"{words.short_date(state.day)}, {words.clock(state.minute)}"</strong>
      <span>{words.light_now(state.neighbor_names, state.window_light)}</span>

      // These keep room for the longest name, so that the strip stays still while it's dragged.
      <span class="spacer">{words.light_now(state.neighbor_names, :blocked(:wall))}</span>
      for index in 0..state.neighbor_names.size {
        <span class="spacer">
          {words.light_now(state.neighbor_names, :blocked(:building(index)))}
        </span>
      }
      if state.has_several_windows {
        <small class.spacer={@others_in_sun == 0}>
          "Another window has the sun{if state.window_light == :sunny { " too" } else { "" }}"
        </small>
      }
    </p>
    <div class="strip">
      <svg viewBox="0 0 {minutes_in_day} 1" preserveAspectRatio="none" aria-hidden="true">
        for period in state.window_day.periods key period.from {
          <rect
            data-tone={words.tone(period.light)}
            x={period.from}
            width={period.length()}
            height="1"
          />
        }
      </svg>
      <Slider
        class="time-slider"
        aria-label="Solar time"
        aria-valuetext={words.clock(state.minute)}
        min="0"
        max={minutes_in_day - 1}
        number={F64(state.minute)}
        on.slide={state.set_minute(value.to_int_clamped())}
      />
      <div class="hours" aria-hidden="true">
        for hour in 0..=24 by 3 { <span>"{hour}"</span> }
      </div>
    </div>
  </div>
}
