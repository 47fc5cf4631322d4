// The whole year: a chart of date against solar time, and a graph of each day's hours.
import ../drawing/path { Spot }
import ../drawing/year_shapes { Region }
import ../rules/calendar { Month, days_in_year, minutes_in_day }
import ../state
import ../words
import ./picture { Picture }

const width = F64(days_in_year)

pub view YearChart() {
  live regions = year_shapes.regions(state.year)

  <section class="panel" id="year">
    <header>
      <h2>
        "{words.whole_hours(state.year.sunny())} of sun a year on floor {state.floor}{state.scope}"
      </h2>
      <p class="muted">
        "Out of {words.whole_hours(state.year.daylight())} of daylight. Press a chart to choose a day."
      </p>
    </header>
    <Legend regions={@regions}/>
    <Shading regions={@regions}/>
    <div class="months" aria-hidden="true">
      for month in Month.all {
        <span style.flex-grow={month.length()}>{month.label.first_bytes(3)}</span>
      }
    </div>
    <h3>"Hours of sun each day, against the hours of daylight"</h3>
    <DailyHours/>
  </section>
}

view Legend(regions: List<Region>) {
  <ul class="legend">
    for i, region in regions key i {
      <li data-tone={words.tone(region.light)}>
        if region.light is :blocked(obstacle) {
          {words.obstacle_name(state.neighbor_names, obstacle)}
        } else {
          "Direct sun"
        }
      </li>
    }
    <li class="wish-key">"The wish"</li>
  </ul>
}

view Shading(regions: List<Region>) {
  live top = year_shapes.dark_margin(state.year)
  live height = minutes_in_day - 2 * @top

  fn choose(spot: Spot) {
    state.set_day(day_at(spot))
    state.set_minute(@top + spot.y.to_int_clamped(0, @height - 1))
  }

  <div class="plot tall">
    <Picture
      class="chart shading"
      data-tone="night"
      width={width}
      height={F64(@height)}
      preserveAspectRatio="none"
      role="img"
      aria-label="Sun and shade by date and solar time"
      on.point={choose(value)}
    >
      <g transform="translate(0 {-@top})">
        for i, region in regions key i {
          <path class="region" data-tone={words.tone(region.light)} d={region.outline}/>
        }
        for month in Month.all { <path class="rule" d="M{month.first},0V{minutes_in_day}"/> }
        for i, hours in state.wish.hours_in_order() key i {
          <WishedHours from={max(hours.from, @top)} to={min(hours.to, @top + @height)}/>
        }
        <path class="cursor" d="M{F64(state.day) + 0.5},0V{minutes_in_day}"/>
        <path class="dot-edge" d="M{F64(state.day) + 0.5},{state.minute}h0.001"/>
        <path class="dot" d="M{F64(state.day) + 0.5},{state.minute}h0.001"/>
      </g>
    </Picture>
    for time in 0..=minutes_in_day by 120 {
      if time < @top or time > @top + @height { continue }
      <span class="tick" style.top="{100.0 * F64(time - @top) / F64(@height)}%">
        {words.clock(time)}
      </span>
    }
  </div>
}

view WishedHours(from: Int, to: Int) {
  for piece in year_shapes.pieces(state.date_range) key piece.first {
    <rect
      class="wished-hours"
      x={piece.first}
      width={piece.last - piece.first + 1}
      y={from}
      height={max(to - from, 0)}
    />
  }
}

view DailyHours() {
  live longest = max(state.year.days.map(day => day.total).max() else 0, state.wish.minutes)
  live height = @longest.ceil_div(240) * 240

  <div class="plot">
    <Picture
      class="chart daily"
      width={width}
      height={F64(@height)}
      preserveAspectRatio="none"
      role="img"
      aria-label="Hours of sun on each day"
      on.point={state.set_day(day_at(value))}
    >
      <path class="daylight" d={year_shapes.area(state.year.days.map(day => day.total), @height)}/>
      <path class="sunlight" d={year_shapes.area(state.year.days.map(day => day.sunny), @height)}/>
      for minutes in 240..@height by 240 { <path class="grid" d="M0,{minutes}H{width}"/> }

      // This graph counts the whole day, so a wish for certain hours can't be read off it.
      if state.wish.is_all_day() {
        for piece in year_shapes.pieces(state.date_range) key piece.first {
          <path
            class="wished-amount"
            d="M{piece.first},{@height - state.wish.minutes}H{piece.last + 1}"
          />
        }
      }
      <path class="cursor" d="M{F64(state.day) + 0.5},0V{@height}"/>
    </Picture>
    for minutes in 0..=@height by 240 {
      <span class="tick" style.top="{100.0 - 100.0 * F64(minutes) / F64(@height)}%">
        "{minutes / 60} h"
      </span>
    }
  </div>
}

fn day_at(spot: Spot) -> Int { spot.x.to_int_clamped(0, days_in_year - 1) }
