// The chosen day's sunny periods, and where the rest of its daylight goes.
import ../rules/calendar { Month }
import ../rules/outlook { Light }
import ../state
import ../words
import ./fields { DayField }

const turning_points =
  [Month.december, Month.march, Month.june, Month.september].map(month => month.day(21))

pub view DayReport() {
  <section class="panel" id="day">
    <header>
      <h2>"{words.duration(state.daylight.sunny)} of sun on {words.date(state.day)}"</h2>
      <div class="row controls">
        <div class="segmented">
          for day in turning_points {
            <button aria-pressed={day == state.day} on.click={state.set_day(day)}>
              {words.short_date(day)}
            </button>
          }
        </div>
        <DayField label="Date" day={state.day} on.change={state.set_day(value)}/>
      </div>
    </header>
    if state.daylight.sunrise_and_sunset() is some((sunrise, sunset)) {
      <div class="halves">
        <SunnyPeriods/>
        <Shares sunrise={sunrise} sunset={sunset}/>
      </div>
    } else {
      <p class="muted">"The sun doesn’t rise on this day, at this latitude."</p>
    }
  </section>
}

view SunnyPeriods() {
  live periods = state.daylight.sunny_periods()

  <div>
    <h3>"Sunny periods on floor {state.floor}{state.scope}"</h3>
    if @periods.is_empty() {
      <p class="muted">
        "No direct sun reaches {if state.has_several_windows { "any" } else { "the" }} window on this day."
      </p>
    }
    <ul class="periods">
      for period in @periods key period.from {
        <li>
          <button class="plain" on.click={state.set_minute((period.from + period.to) / 2)}>
            <strong>"{words.clock(period.from)}–{words.clock(period.to)}"</strong>
            " {words.duration(period.length())}"
          </button>
        </li>
      }
    </ul>
  </div>
}

view Shares(sunrise: Int, sunset: Int) {
  live blocked =
    state.daylight.blocked.map((obstacle, minutes) => (obstacle, minutes)).sorted_by(it => -it.1)

  <div>
    <h3 id="daylight">
      "{words.duration(state.daylight.total)} of daylight, {words.clock(sunrise)}–{words.clock(sunset)}"
    </h3>
    <ul class="shares" aria-labelledby="daylight">
      <Share name="Direct sun" light={:sunny} minutes={state.daylight.sunny}/>
      for i, (obstacle, minutes) in @blocked key i {
        <Share
          name={words.obstacle_name(state.neighbor_names, obstacle)}
          light={:blocked(obstacle)}
          minutes={minutes}
        />
      }
    </ul>
  </div>
}

view Share(name: Str, light: Light, minutes: Int) {
  <li data-tone={words.tone(light)}>
    <span class="obstacle">"{name} "</span>
    <span class="bar" style.width="{100.0 * F64(minutes) / F64(state.daylight.total)}%"></span>
    <span class="number">{words.duration(minutes)}</span>
  </li>
}
