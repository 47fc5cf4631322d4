// The view from the chosen window, with the sun's paths across it.
import ../drawing/panorama { height, width, x_of, y_of }
import ../drawing/tags { Tag }
import ../drawing/towers { Wall }
import ../rules/compass { toward }
import ../drawing/path { Spot }
import ../drawing/sky { Color, Sky }
import ./key
import ./picture { Picture }
import ./window_buttons { WindowButtons }
import ../state
import ../words

const horizon = y_of(0.0)
const sill_height = 28.0

pub view Skyline() {
  live elevation = state.site.elevation(state.floor)
  live in_sight = towers.in_sight(state.outlook, @elevation)
  live walls = towers.walls(state.outlook, @elevation)
  live colors = sky.for_altitude(state.ray.altitude())
  live sun = panorama.sun_spot(state.outlook, state.ray)

  <Viewpoint/>
  <Picture
    class="skyline"
    width={width}
    height={height}
    role="img"
    aria-label="The skyline from {state.window_names[state.window_index]} on floor {state.floor}, with the sun’s path on {words.date(state.day)}"
    style.--darkness={@colors.darkness}
    on.point={state.set_minute(sky.nearest_minute(state.outlook, state.day, value) else return)}
  >
    <Backdrop colors={@colors} sun={@sun}/>
    for i, wall in @walls key i { <NeighborWall wall={wall}/> }
    if state.has_overhang and state.window.balcony.depth > 0.0 { <Overhang/> }
    <OwnWall x={0.0}/>
    <OwnWall x={x_of(90.0)}/>
    <Guides/>
    for mark in sky.path_names(state.outlook, @in_sight.map(tag => tag.spot)) {
      <text class="path-name" x={mark.spot.x} y={mark.spot.y - 10.0}>{mark.text}</text>
    }
    <DayPath/>
    if state.window_light != :night {
      <circle
        class="sun"
        class.hidden-sun={state.window_light != :sunny}
        cx={@sun.x}
        cy={@sun.y}
        r="13"
      />
    }
    <Numbers tags={@in_sight}/>
    <Scales/>
  </Picture>
  <key.Key/>
}

view Viewpoint() {
  <div class="viewpoint">
    if state.has_several_windows {
      <WindowButtons label="The window to look from" prefix="View from "/>
    }
    <h3>"The view from {state.window_names[state.window_index]}"</h3>
  </div>
}

// The sun's glow is behind the neighbors, so that they can be seen to cover it.
view Backdrop(colors: Sky, sun: Spot) {
  live grass = Color { red: 70.0, green: 84.0, blue: 44.0 } * (1.0 - 0.8 * colors.darkness)

  <defs>
    <linearGradient id="sky" x2="0" y2="1">
      <Stop at={0.1} color={colors.top}/><Stop at={1.0} color={colors.horizon}/>
    </linearGradient>
    <linearGradient id="ground" x2="0" y2="1">
      <Stop at={0.0} color={colors.horizon * 0.6 + @grass * 0.5}/>
      <Stop at={1.0} color={colors.horizon * 0.2 + @grass}/>
    </linearGradient>
    <radialGradient id="glow">
      <stop offset="0.1" stop-color="#fff8dc"/>
      <stop offset="0.3" stop-color="#ffe9a8" stop-opacity="0.5"/>
      <stop offset="1" stop-color="#ffe9a8" stop-opacity="0"/>
    </radialGradient>
    <clipPath id="above-horizon"><rect width={width} height={horizon}/></clipPath>
  </defs>
  <rect fill="url(#sky)" width={width} height={horizon + 1.0}/>
  <circle class="glow" fill="url(#glow)" cx={sun.x} cy={sun.y} r="110"/>
  <rect fill="url(#ground)" y={horizon} width={width} height={height - horizon}/>
}

view Stop(at: F64, color: Color) {
  <stop
    offset={at}
    stop-color="rgb({color.red.round()} {color.green.round()} {color.blue.round()})"
  />
}

view Guides() {
  <g clip-path="url(#above-horizon)">
    <path class="month-lines" d={sky.month_lines(state.outlook)}/>
    <path class="hour-lines" d={sky.hour_lines(state.outlook)}/>
  </g>
}

view DayPath() {
  for period in state.window_day.periods key period.from {
    if period.light == :night { continue }
    <path
      class={if period.light == :sunny { "sunny-path" } else { "shaded-path" }}
      d={sky.period_line(state.outlook, state.day, period)}
    />
  }
  for mark in sky.hour_marks(state.outlook, state.day) {
    <circle class="hour-dot" cx={mark.spot.x} cy={mark.spot.y} r="3"/>
    <text class="hour" x={mark.spot.x} y={mark.spot.y + 22.0}>{mark.text}</text>
  }
}

view NeighborWall(wall: Wall) {
  <g class="neighbor" data-tone={words.tone(:blocked(:building(wall.index)))}>
    if wall.is_roof {
      <path class="roof" d={wall.outline}/>
    } else {
      <path class="face" d={wall.outline}/>
      <path class="windows" d={wall.windows}/>
      <path class="shade" d={wall.outline} opacity={wall.shade * 0.45}/>
    }
  </g>
}

// From a high floor, a low neighbor is below the picture, and its line ends in an arrow.
view Numbers(tags: List<Tag>) {
  <key.Pointers tags={tags}/>
  for tag in tags {
    if tag.anchor.y > height - sill_height {
      (across, down) = (tag.anchor.x - tag.spot.x, tag.anchor.y - tag.spot.y)
      x = tag.spot.x + across * (height - sill_height - tag.spot.y) / down
      <path
        class="below"
        data-tone={words.tone(:blocked(:building(tag.index)))}
        d="M{x},{height - sill_height}l-9,-14h18Z"
      />
    }
    <key.Number class="name" tag={tag}/>
  }
}

// This is drawn as if it were tinted glass, to show what it costs.
view Overhang() {
  live outline = panorama.overhang(state.outlook)

  <pattern
    id="slats"
    width="9"
    height="9"
    patternUnits="userSpaceOnUse"
    patternTransform="rotate(45)"
  >
    <path class="slat" d="M0,0V9"/>
  </pattern>
  <path class="overhang" data-tone="balcony" d={@outline}/>
  <path class="overhang-edge" fill="url(#slats)" d={@outline}/>
  <text class="overhang-name" x={x_of(-87.0)} y="30">"Balcony overhang"</text>
}

view OwnWall(x: F64) {
  <rect class="own-wall" data-tone="wall" x={x} width={x_of(-90.0)} height={height}/>
  <text class="wall-name" x={x + x_of(-90.0) / 2.0} y="30">"Wall"</text>
}

view Scales() {
  <g class="scales">
    for altitude in 0..90 by 15 {
      y = y_of(F64(altitude))
      <path d="M{x_of(-90.0) - 8.0},{y}h8"/>
      <text class="altitude" x={x_of(-90.0) - 12.0} y={y}>"{altitude}°"</text>
    }
    <rect class="sill" y={height - sill_height} width={width} height={sill_height}/>
    for bearing in 0..360 by 45 {
      aside = panorama.aside(state.outlook, toward(F64(bearing)))
      if aside.abs() > 100.0 { continue }
      <text class="bearing" x={x_of(aside)} y={height - 13.0}>{words.compass_point(bearing)}</text>
    }
  </g>
}
