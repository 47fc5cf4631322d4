// The view from the window, with the sun's paths across it.
import ../drawing/panorama { height, width, x_of, y_of }
import ../drawing/towers { Tower }
import ../rules/compass { toward }
import ../state
import ../words

const horizon = y_of(0.0)

pub view Skyline() {
  live in_sight = towers.in_sight(state.outlook, state.site.elevation(state.floor))

  <svg
    class="skyline"
    viewBox="0 0 {width} {height}"
    role="img"
    aria-label="The skyline from floor {state.floor}"
  >
    <rect fill="#9cc7ea" width={width} height={height}/>
    <rect class="ground" y={horizon} width={width} height={height - horizon}/>
    for tower in @in_sight { <Neighbor tower={tower}/> }
    <path class="overhang" data-tone="balcony" d={panorama.overhang(state.outlook)}/>
    <OwnWall x={0.0}/>
    <OwnWall x={x_of(90.0)}/>
    for tower in @in_sight {
      <text class="name" x={tower.label.x} y={(tower.label.y - 9.0).clamp(20.0, height - 40.0)}>
        {words.building_name(state.site, tower.index)}
      </text>
    }
    <Scales/>
  </svg>
}

view Neighbor(tower: Tower) {
  <g class="neighbor" data-tone={words.tone(:blocked(:building(tower.index)))}>
    <path class="roof" d={tower.roof}/>
    for i, wall in tower.walls key i {
      <path class="face" d={wall.outline}/>
      <path class="windows" d={wall.windows}/>
      <path class="shade" d={wall.outline} opacity={wall.shade * 0.45}/>
    }
  </g>
}

view OwnWall(x: F64) {
  <rect class="own-wall" data-tone="wall" x={x} width={x_of(-90.0)} height={height}/>
}

view Scales() {
  <g class="scales">
    for altitude in 0..90 by 15 {
      y = y_of(F64(altitude))
      <path d="M{x_of(-90.0) - 8.0},{y}h8"/>
      <text class="altitude" x={x_of(-90.0) - 12.0} y={y}>"{altitude}°"</text>
    }
    <rect class="sill" y={height - 28.0} width={width} height="28"/>
    for bearing in 0..360 by 45 {
      aside = panorama.aside(state.outlook, toward(F64(bearing)))
      if aside.abs() > 100.0 { continue }
      <text class="bearing" x={x_of(aside)} y={height - 13.0}>{words.compass_point(bearing)}</text>
    }
  </g>
}
