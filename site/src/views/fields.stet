// The kinds of field that the page's forms are made of.
import ../presses
import ../rules/calendar { Day, Month, date_of, month_of }

// A date with no year.
pub view DayField(label: Str, day: Day, on.change: Day) {
  live month = month_of(day)

  <div class="day-field" role="group" aria-label={label}>
    <select aria-label="{label}, day" value={date_of(day)} on.change={on.change(@month.day(value))}>
      for date in 1..=@month.length() { <option value="{date}">"{date}"</option> }
    </select>
    <select
      aria-label="{label}, month"
      value={@month}
      on.change={on.change(value.day(date_of(day)))}
    >
      for choice in Month.all { <option value={choice.name}>{choice.label}</option> }
    </select>
  </div>
}

// What a number may be. Its slider covers just the usual part of that, in steps that suit a drag.
pub data Limits { low: F64, high: F64, slider: (F64, F64), step: F64 = 1.0, is_whole: Bool = false }

fn Limits.allows(self, number: F64) -> Bool {
  @low <= number <= @high and (not @is_whole or number == number.round())
}

pub const bearings = Limits { low: 0.0, high: 360.0, slider: (0.0, 359.0), is_whole: true }

// A number to type or slide. A typed one counts once it's finished, and only if it's within limits.
pub view NumberField(label: Str, number: F64, unit: Str = "", limits: Limits, on.change: F64) {
  // This is none while the field's text doesn't read as a number.
  var typed: F64? = number
  var refused: Text? = none

  task follow_number {
    restart on number

    (@typed, @refused) = (number, none)
  }

  fn enter(entry: F64?) {
    (@typed, @refused) = (number, none)
    if entry is some(it) and limits.allows(it) { return on.change(it) }
    @refused = entry.map(it => "{it}") else "That"
  }

  action slide(to: F64) {
    restart if running

    if await presses.is_meant() { enter(to) }
  }

  <div class="number-field">
    <span aria-hidden="true">{label}</span>
    <input
      type="range"
      aria-label="{label} slider"
      min={limits.slider.0}
      max={limits.slider.1}
      step={limits.step}
      value={number}
      on.input={slide(value)}
    />
    <span class="input">
      <input
        aria-label={label}
        inputmode={if limits.low < 0.0 { "text" } else { "decimal" }}
        autocomplete="off"
        value={edit @typed}
        on.input={@refused = none}
        on.change={enter(copy @typed)}
      />
      <span class.degrees={unit.starts_with("°")}>{unit}</span>
    </span>
    if @refused is some(entry) {
      kind = if limits.is_whole { "a whole number" } else { "a number" }
      <small class="danger" role="alert">
        "{entry} wasn’t used, and {number} is still in use. Enter {kind} from {limits.low} to {limits.high}."
      </small>
    }
  </div>
}
