// The fields for the buyer's wish.
import widgets/range_slider { Range }
import ../rules/calendar { Span, minutes_in_day }
import ../rules/wish { Hours, Season, all_day }
import ../state
import ../words
import ./fields { DayField, Limits, NumberField }

const amounts = Limits { low: 0.1, high: 24.0, slider: (0.25, 12.0), step: 0.25 }

pub view WishForm() {
  <div class="fields">
    <NumberField
      label="Sun each day"
      number={(F64(state.wish.minutes) / 60.0).round_to(2)}
      unit="h"
      limits={amounts}
      on.change={state.change_wish(it => it.minutes = (value * 60.0).round().to_int_clamped())}
    />
    <div class="segmented seasons" role="group" aria-label="Season">
      for season in Season.all if season != :dates {
        <button aria-pressed={season == state.wish.season} on.click={state.choose_season(season)}>
          {season.label}
        </button>
      }
    </div>
    <div class="labeled">
      <span aria-hidden="true">"First day"</span>
      <DayField
        label="First day"
        day={state.span.first}
        on.change={set_dates(Span { ..state.span, first: value })}
      />
    </div>
    <div class="labeled">
      <span aria-hidden="true">"Last day"</span>
      <DayField
        label="Last day"
        day={state.span.last}
        on.change={set_dates(Span { ..state.span, last: value })}
      />
    </div>
    <HoursField hours={state.wish.hours}/>
  </div>
}

fn set_dates(dates: Span) {
  state.change_wish(it => (it.season, it.dates) = (:dates, dates))
}

view HoursField(hours: Hours) {
  var thumbs = Range { low: hours.from, high: hours.to }

  task follow_wish {
    restart on hours

    @thumbs = Range { low: hours.from, high: hours.to }
  }

  // The thumbs can meet, but a wish needs some time between them.
  fn store() {
    if @thumbs.low == @thumbs.high {
      @thumbs = Range { low: hours.from, high: hours.to }
      return
    }

    chosen = Hours { from: @thumbs.low, to: @thumbs.high }
    state.change_wish(it => it.hours = chosen)
  }

  <div class="labeled">
    <span>"Count the sun"</span>
    <output>
      if hours == all_day {
        "at any time of day"
      } else {
        "from {words.clock(hours.from)} to {words.clock(hours.to)}"
      }
    </output>
  </div>
  <range_slider.Slider
    aria-label="Hours that count"
    low_label="Earliest time"
    high_label="Latest time"
    min={0}
    max={minutes_in_day}
    step={30}
    value={edit @thumbs}
    on.input={store()}
  />
  if state.wish.minutes > state.wish.times().size {
    <p class="hint danger" role="alert">
      "{words.duration(state.wish.minutes)} of sun can’t fit in those hours."
    </p>
  } else {
    <p class="hint">
      "Narrow the hours for a buyer who wants morning sun, or who is only home later."
    </p>
  }
}
