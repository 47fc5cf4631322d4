// The kinds of field that the page's forms are made of.
import ../rules/calendar { Day, Month, date_of, month_of }

// A date with no year.
pub view DayField(label: Str, day: Day, on.change: Day) {
  live month = month_of(day)

  <div class="day-field" role="group" aria-label={label}>
    <select aria-label="{label}, day" value={date_of(day)} on.change={on.change(@month.day(value))}>
      for date in 1..=@month.length() { <option value="{date}">"{date}"</option> }
    </select>
    <select
      aria-label="{label}, month"
      value={@month}
      on.change={on.change(value.day(date_of(day)))}
    >
      for choice in Month.all { <option value={choice.name}>{choice.label}</option> }
    </select>
  </div>
}

// What a number may be. Its slider covers just the usual part of that, in steps that suit a drag.
pub data Limits { low: F64, high: F64, slider: (F64, F64), step: F64 = 1.0, is_whole: Bool = false }

pub const bearings = Limits { low: 0.0, high: 360.0, slider: (0.0, 359.0), is_whole: true }

// A number to type or slide. A typed one counts once it's finished, and only if it's within limits.
pub view NumberField(label: Str, number: F64, unit: Str = "", limits: Limits, on.change: F64) {
  var refused: F64? = none

  task forget_refusal {
    restart on number

    @refused = none
  }

  fn enter(typed: F64) {
    is_allowed =
      limits.low <= typed <= limits.high and (not limits.is_whole or typed == typed.round())
    @refused = if is_allowed { none } else { typed }
    if is_allowed { on.change(typed) }
  }

  <div class="number-field">
    <span aria-hidden="true">{label}</span>
    <input
      type="range"
      aria-label="{label} slider"
      min={limits.slider.0}
      max={limits.slider.1}
      step={limits.step}
      value={number}
      on.input={enter(value)}
    />
    <span class="input">
      <input
        aria-label={label}
        inputmode={if limits.low < 0.0 { "text" } else { "decimal" }}
        autocomplete="off"
        value={number}
        on.change={enter(value)}
      />
      <span class.degrees={unit.starts_with("°")}>{unit}</span>
    </span>
    if @refused is some(typed) {
      kind = if limits.is_whole { "a whole number" } else { "a number" }
      <small class="danger" role="alert">
        "{typed} wasn’t used. Enter {kind} from {limits.low} to {limits.high}."
      </small>
    }
  </div>
}
