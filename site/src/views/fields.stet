// The kinds of field that the page's forms are made of.
import icons { Icon }
import ../editing
import ../rules/calendar { Day, Month, date_of, month_of }
import ../rules/compass { nearest_bearing }
import ../rules/parts { Part }
import ../rules/quantities { Quantity, Unit }
import ../state
import ../words
import ./refusals { Field }
import ./sliders { Slider }

// A date with no year.
pub view DayField(label: Str, day: Day, on.change: Day) {
  live month = month_of(day)

  <div class="day-field" role="group" aria-label={label}>
    <select aria-label="{label}, day" value={date_of(day)} on.change={on.change(@month.day(value))}>
      for date in 1..=@month.length() { <option value="{date}">"{date}"</option> }
    </select>
    <select
      aria-label="{label}, month"
      value={@month}
      on.change={on.change(value.day(date_of(day)))}
    >
      for choice in Month.all { <option value={choice.name}>{choice.label}</option> }
    </select>
  </div>
}

// A window's or a neighbor's name as it was typed, with a button to remove it.
pub view NameField(label: Str, part: Part, name: Str) {
  live shown_name = state.shown_name(part)

  // The next one's button takes this one's place, so a double click mustn't count twice.
  fn remove(event: PointerEvent) {
    if event.click_count <= 1 { editing.remove(part) }
  }

  <div class="name">
    <input
      aria-label={label}
      placeholder="Name"
      maxlength="40"
      value={name}
      on.input={state.change_site(it => part.rename_in(edit it, value))}
    />
    if part.is_removable() {
      <button class="icon ghost" aria-label="Remove {@shown_name}" on.click={remove(event)}>
        <Icon name={icons.trash}/>
      </button>
    }
  </div>
}

// A number to type or slide. A typed one counts once it's finished, and only if it's within limits.
// `index` says which window or neighbor it belongs to, if any.
pub view NumberField(quantity: Quantity, index: Int = 0) {
  live field = Field(quantity, index)
  live number = quantity.number_in(state.study, index)
  live limits = quantity.limits(state.site)
  live travel = quantity.travel(state.site)

  // This is none while the field's text doesn't read as a number.
  var typed: F64? = @number

  task follow_number {
    restart on @number

    @typed = @number
  }

  fn use(new_number: F64) {
    @typed = @number
    state.set_number(quantity, index, new_number)
  }

  fn enter(entry: F64?) {
    if entry is some(it) and @limits.allows(it) { return use(it) }
    @typed = @number
    refusals.refuse(@field, entry)
  }

  label = quantity.label
  current = @number else return
  unit = unit_text(quantity.unit, current)

  <div class="number-field">
    <span aria-hidden="true">{label}</span>
    <Slider
      class="number-slider"
      aria-label="{label} slider"
      min={@travel.low}
      max={@travel.high}
      step={@travel.step}
      number={current}
      on.slide={use(value)}
    />
    <span class="input">
      <input
        aria-label={label}
        inputmode={if @limits.low < 0.0 { "text" } else { "decimal" }}
        autocomplete="off"
        value={edit @typed}
        on.input={refusals.withdraw(@field)}
        on.change={enter(copy @typed)}
      />
      <span class.degrees={unit.starts_with("°")}>{unit}</span>
    </span>
    <refusals.Message field={@field}/>
  </div>
}

fn unit_text(unit: Unit, number: F64) -> Text {
  match unit {
    :plain => ""
    :degrees => "°"
    :direction => "° {words.compass_point(nearest_bearing(number))}"
    :meters => "m"
    :hours => "h"
  }
}
