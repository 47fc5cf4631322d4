// The fields for the buyer's wish.
import icons { Icon }
import widgets/range_slider { Range }
import ../rules/calendar { DateRange, minutes_in_day }
import ../rules/wish { Hours, Season, all_day }
import ../state
import ../words
import ./fields { DayField, NumberField }
import ./sliders { RangeSlider }

pub view WishForm() {
  <div class="fields">
    <NumberField quantity={:sun}/>
    <div class="segmented seasons" role="group" aria-label="Season">
      for season in Season.all if season != :dates {
        <button aria-pressed={season == state.wish.season} on.click={state.choose_season(season)}>
          {season.label}
        </button>
      }
    </div>
    <div class="labeled">
      <span aria-hidden="true">"First day"</span>
      <DayField
        label="First day"
        day={state.date_range.first}
        on.change={set_dates(DateRange { ..state.date_range, first: value })}
      />
    </div>
    <div class="labeled">
      <span aria-hidden="true">"Last day"</span>
      <DayField
        label="Last day"
        day={state.date_range.last}
        on.change={set_dates(DateRange { ..state.date_range, last: value })}
      />
    </div>
    <HoursFields/>
  </div>
}

fn set_dates(dates: DateRange) {
  state.change_wish(it => (it.season, it.dates) = (:dates, dates))
}

// What each span is called, on the page and by a screen reader.
table WhichSpan | label: Str      | whole: Str         | low: Str              | high: Str {
  first         | "Count the sun" | "Hours that count" | "Earliest time"       | "Latest time"
  second        | "And also"      | "Second span"      | "Second span’s start" | "Second span’s end"
}

view HoursFields() {
  // The pressed button goes away, so the focus has to be put somewhere.
  fn add() {
    state.change_wish(it => it.second_hours = it.new_hours())
    Window.focus_match("#span-second input", 0)
  }

  fn keep_only(hours: Hours) {
    state.change_wish(it => (it.hours, it.second_hours) = (hours, none))
    Window.focus("add-span")
  }

  <HoursField
    span={:first}
    hours={state.wish.hours}
    on.change={state.change_wish(it => it.hours = value)}
    on.remove={if state.wish.second_hours is some(second) { keep_only(second) }}
  />
  if state.wish.second_hours is some(second) {
    <HoursField
      span={:second}
      hours={second}
      on.change={state.change_wish(it => it.second_hours = value)}
      on.remove={keep_only(state.wish.hours)}
    />
  } else {
    <button id="add-span" class="small" on.click={add()}>
      <Icon name={icons.plus}/>"Add a second span"
    </button>
  }
  if state.wish.minutes > state.wish.times().size {
    <p class="hint danger" role="alert">
      "{words.duration(state.wish.minutes)} of sun can’t fit in those hours."
    </p>
  } else if state.wish.second_hours is not none {
    <p class="hint">"The two spans’ sun is added up. Where they overlap, it counts once."</p>
  } else {
    <p class="hint">
      "Narrow the hours for a buyer who wants morning sun, or who is only home later."
    </p>
  }
}

view HoursField(span: WhichSpan, hours: Hours, on.change: Hours, on.remove) {
  <div class="labeled span">
    <span>{span.label}</span>
    <output>
      if hours == all_day {
        "at any time of day"
      } else {
        "from {words.clock(hours.from)} to {words.clock(hours.to)}"
      }
    </output>
    if state.wish.second_hours is not none {
      <button
        class="icon ghost small"
        aria-label="Remove the {span.name} span"
        on.click={on.remove()}
      >
        <Icon name={icons.trash}/>
      </button>
    }
  </div>
  <RangeSlider
    id="span-{span.name}"
    aria-label={span.whole}
    low_label={span.low}
    high_label={span.high}
    max={minutes_in_day}
    step={30}
    range={Range { low: hours.from, high: hours.to }}
    on.slide={on.change(Hours { from: value.low, to: value.high })}
  />
}
