// The kinds of field that the page's forms are made of.
import browser
import page
import widgets/toasts
import ../presses
import ../quantities { Field, Quantity, in_use }
import ../refusals { Refusal }
import ../rules/calendar { Day, Month, date_of, month_of }

// A date with no year.
pub view DayField(label: Str, day: Day, on.change: Day) {
  live month = month_of(day)

  <div class="day-field" role="group" aria-label={label}>
    <select aria-label="{label}, day" value={date_of(day)} on.change={on.change(@month.day(value))}>
      for date in 1..=@month.length() { <option value="{date}">"{date}"</option> }
    </select>
    <select
      aria-label="{label}, month"
      value={@month}
      on.change={on.change(value.day(date_of(day)))}
    >
      for choice in Month.all { <option value={choice.name}>{choice.label}</option> }
    </select>
  </div>
}

// What a number may be. Its slider covers just the usual part of that, in steps that suit a drag.
pub data Limits { low: F64, high: F64, slider: (F64, F64), step: F64 = 1.0, is_whole: Bool = false }

fn Limits.allows(self, number: F64) -> Bool {
  @low <= number <= @high and (not @is_whole or number == number.round())
}

pub const bearings = Limits { low: 0.0, high: 360.0, slider: (0.0, 359.0), is_whole: true }

// A number to type or slide. A typed one counts once it's finished, and only if it's within limits.
pub view NumberField(
  quantity: Quantity,
  owner: Text? = none,
  unit: Str = "",
  limits: Limits,
  on.change: F64,
) {
  live field = Field { quantity, owner }
  live number = in_use(@field)

  // This is none while the field's text doesn't read as a number.
  var typed: F64? = @number

  task follow_number {
    restart on @number

    @typed = @number
  }

  fn enter(entry: F64?) {
    @typed = @number
    if entry is some(it) and limits.allows(it) { return on.change(it) }
    refusals.refuse(@field, entry.map(it => "{it}") else "That")
  }

  action slide(to: F64) {
    restart if running

    if await presses.is_meant() { enter(to) }
  }

  label = quantity.label
  current = @number else return

  <div class="number-field">
    <span aria-hidden="true">{label}</span>
    <input
      type="range"
      aria-label="{label} slider"
      min={limits.slider.0}
      max={limits.slider.1}
      step={limits.step}
      value={current}
      on.input={slide(value)}
    />
    <span class="input">
      <input
        aria-label={label}
        inputmode={if limits.low < 0.0 { "text" } else { "decimal" }}
        autocomplete="off"
        value={edit @typed}
        on.input={refusals.withdraw(@field)}
        on.change={enter(copy @typed)}
      />
      <span class.degrees={unit.starts_with("°")}>{unit}</span>
    </span>
    if refusals.standing.first_where(it => it.field == @field) is some(refusal) {
      kind = if limits.is_whole { "a whole number" } else { "a number" }
      <small id="refusal-{refusal.id}" class="danger" role="alert">
        "{refusal.words()} Enter {kind} from {limits.low} to {limits.high}."
      </small>
    }
  </div>
}

// Gives a notice for each refused number whose message can't be seen under its field.
pub view RefusalNotices() {
  for refusal in refusals.standing { <RefusalNotice refusal={refusal}/> }
}

view RefusalNotice(refusal: Refusal) {
  var is_in_sight = true

  task watch_message {
    message = "#refusal-{refusal.id}"
    await page.watch_rect(message, box => @is_in_sight = box is some(it) and is_on_top(message, it))
  }

  task notify {
    run while not @is_in_sight
    restart on refusal.number

    notice = "{refusal.field.name()}: {refusal.words()}"
    _ = await toasts.show_with_button(notice, "OK", kind: :error, duration: 0s)
    refusals.withdraw(refusal.field)
  }
}

// This is false if its middle is off the screen, or has been scrolled under the plan.
fn is_on_top(selector: Str, box: page.Rect) -> Bool {
  found = document.element_from_point(box.x + box.width / 2.0, box.y + box.height / 2.0)
  found is some(element) and element.matches(selector)
}
