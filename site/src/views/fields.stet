// The kinds of field that the page's forms are made of.
import ../rules/calendar { Day, Month, date_of, month_of }

// A date with no year.
pub view DayField(label: Str, day: Day, on.change: Day) {
  live month = month_of(day)

  <div class="day-field" role="group" aria-label={label}>
    <select aria-label="{label}, day" value={date_of(day)} on.change={on.change(@month.day(value))}>
      for date in 1..=@month.length() { <option value="{date}">"{date}"</option> }
    </select>
    <select
      aria-label="{label}, month"
      value={@month}
      on.change={on.change(value.day(date_of(day)))}
    >
      for choice in Month.all { <option value={choice.name}>{choice.label}</option> }
    </select>
  </div>
}
