// The answer to the buyer's question.
import ../rules/advice { Rating }
import ../rules/shortfall { Shortfall }
import ../state
import ../words

pub view Verdict() {
  <section class="verdict" aria-label="The answer">
    <div class="answer">
      <h2 aria-live="polite">
        match state.advice.lowest_floor {
          none => "No floor meets the wish"
          some(1) => { <em>"Every floor"</em> " meets the wish" }
          some(floor) => {
            <em>"Floor {floor}"</em> " is the lowest that meets the wish"
          }
        }
      </h2>
      <p id="wish">{words.wish_sentence(state.wish, state.date_range)}</p>
      if state.has_several_windows {
        <p id="scope">
          "This is for the whole apartment, and counts sun at any of its {state.site.windows.size} windows."
        </p>
      }
    </div>
    // The button keeps its room when it's hidden, so that nothing moves while a floor is dragged.
    if state.advice.lowest_floor is some(lowest) {
      <button class="go" disabled={lowest == state.floor} on.click={state.set_floor(lowest)}>
        "Go to floor {lowest}"
      </button>
    }
    <ul>
      <ThisFloor rating={state.advice.ratings[state.floor - 1]}/>
      <Clearance/>
      if state.advice.lowest_floor is none {
        <Cause top={state.advice.ratings[state.site.floors - 1]}/>
      }
      for index in 0..state.site.windows.size {
        if state.place_warnings[index] is some(warning) {
          <li class="misplaced"><span role="alert">{warning}</span></li>
        }
      }
    </ul>
  </section>
}

// Only the wish's hours are counted, and there may be more sun outside them.
fn in_those_hours() -> Text {
  if state.wish.is_all_day() { "" } else { " in those hours" }
}

fn least_sun(rating: Rating) -> Text { words.duration(rating.least) + in_those_hours() }

view ThisFloor(rating: Rating) {
  live days = state.date_range.days().size

  <li id="this-floor" class={if rating.days_short == 0 { "met" } else { "short" }}>
    <strong>
      if rating.days_short == 0 {
        "Floor {rating.floor} meets it."
      } else {
        "Floor {rating.floor} falls short on {rating.days_short} of {@days.with_noun("day", "days")}."
      }
    </strong>
    " Its darkest day is "
    <button class="link" on.click={state.set_day(rating.darkest_day)}>
      {words.date(rating.darkest_day)}
    </button>
    ", with {least_sun(rating)}."
  </li>
}

view Clearance() {
  live clear = state.advice.clear_floor
  live top = state.advice.ratings[state.site.floors - 1]
  live is_top_clear = state.advice.is_top_clear

  <li id="clearance">
    <strong>
      if @clear == 1 and @is_top_clear {
        "Every floor clears the neighbors."
      } else if @clear <= @top.floor {
        <button class="link" on.click={state.set_floor(@clear)}>"Floor {@clear}"</button>
        " clears the neighbors{if @is_top_clear { "" } else { ", but the top floor doesn’t" }}."
      } else {
        "No floor clears the neighbors."
      }
    </strong>
    if state.advice.lowest_floor is none {
      " The most that any floor gets every day is {least_sun(@top)}."
    } else if @clear > @top.floor {
      " They take some of this sun even from the top."
    } else if not @is_top_clear {
      " With no overhang to hide them, they take some of its sun."
    } else if @clear == 1 {
      " They take none of this sun."
    } else {
      " From there up, they take none of this sun."
    }
  </li>
}

// No floor gets more sun than the top one, so what holds that back holds them all back.
view Cause(top: Rating) {
  live shortfall = Shortfall(state.apartment, top.floor, top.darkest_day, state.wish.times())
  live losses = @shortfall.losses.map(it => {
    "{words.obstacle_name(state.neighbor_names, it.obstacle)} takes {words.duration(it.minutes)}"
  })

  fn show_day() {
    state.set_floor(top.floor)
    state.set_day(top.darkest_day)
  }

  <li id="cause">
    <strong>
      "The darkest day on floor {top.floor}, the top, is "
      <button class="link" on.click={show_day()}>{words.date(top.darkest_day)}</button>
      "."
    </strong>
    if @shortfall.daylight < state.wish.minutes {
      " It has {words.duration(@shortfall.daylight)} of daylight{in_those_hours()},"
      " less than the {words.duration(state.wish.minutes)} that’s wished for."
    }
    if not @losses.is_empty() {
      if not state.wish.is_all_day() { " In those hours," }
      " {@losses.join(", ")}."
    }
  </li>
}
