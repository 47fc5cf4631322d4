// The building from the side, with a bar for each floor's darkest day. It also chooses the floor.
import icons { Icon }
import ../state
import ../words
import ./picture { Picture }

const width = 100.0

pub view Ladder() {
  var pressed_floor = 1
  live floors = state.site.floors
  live longest = max(state.advice.ratings[@floors - 1].least, state.wish.minutes)
  live scale = 0.94 * width / F64(@longest)

  <div class="ladder">
    <div class="stepper">
      <button
        class="icon small"
        aria-label="Down a floor"
        disabled={state.floor == 1}
        on.click={state.set_floor(state.floor - 1)}
      >
        <Icon name={icons.chevron_down}/>
      </button>
      <strong>"Floor {state.floor}"</strong>
      <button
        class="icon small"
        aria-label="Up a floor"
        disabled={state.floor == @floors}
        on.click={state.set_floor(state.floor + 1)}
      >
        <Icon name={icons.chevron_up}/>
      </button>
    </div>
    <div class="tower">
      <Picture
        class="floors"
        width={width}
        height={F64(@floors)}
        preserveAspectRatio="none"
        role="slider"
        tabindex="0"
        aria-label="Choose a floor"
        aria-orientation="vertical"
        aria-valuemin="1"
        aria-valuemax={@floors}
        aria-valuenow={state.floor}
        on.point={@pressed_floor = @floors - value.y.floor().to_int_clamped(0, @floors)}
        on.enter={state.set_floor(@pressed_floor)}
        on.keydown={move_by_key(event)}
      >
        for rating in state.advice.ratings key rating.floor {
          <rect
            class={if rating.days_short == 0 { "enough" } else { "short" }}
            y={F64(@floors - rating.floor) + 0.1}
            width={F64(rating.least) * @scale}
            height="0.8"
          />
        }
        <path class="wished" d="M{F64(state.wish.minutes) * @scale},0V{@floors}"/>
        <rect class="current" y={@floors - state.floor} width={width} height="1"/>
      </Picture>
      <FloorNumbers/>
    </div>
    <p>
      "Sun on each floor’s darkest day{state.scope}. The dashed line is the wish, {words.duration(state.wish.minutes)}."
    </p>
  </div>
}

// The floors that matter most are numbered first, and the others only if there's room.
view FloorNumbers() {
  live floors = state.site.floors
  live wanted = [state.floor, state.advice.lowest_floor else 1, @floors, 1]

  for i, floor in @wanted key i {
    if @wanted[..i].any(other => (other - floor).abs() * 24 < @floors) { continue }
    <span
      class="floor-number"
      class.chosen={floor == state.floor}
      class.lowest={floor == state.advice.lowest_floor}
      aria-hidden="true"
      style.top="{(F64(@floors - floor) + 0.5) * 100.0 / F64(@floors)}%"
    >
      "{floor}"
    </span>
  }
}

fn move_by_key(event: KeyEvent) {
  match event.key {
    "ArrowUp" | "ArrowRight" => state.set_floor(state.floor + 1)
    "ArrowDown" | "ArrowLeft" => state.set_floor(state.floor - 1)
    "Home" => state.set_floor(1)
    "End" => state.set_floor(state.site.floors)
    else => return
  }

  event.prevent_default()
}
