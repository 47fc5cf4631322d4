// The site from above. Neighbors can be dragged about, and each window turned by its arrow.
import widgets/toasts
import ../drawing/map { Frame, height, width }
import ../drawing/path { Spot }
import ../drawing/tags { Tag }
import ../editing
import ../presses
import ../rules/block { Block, moved_to }
import ../rules/compass { Point, nearest_bearing, origin }
import ../rules/drags { Undoable }
import ../rules/parts { Part }
import ../rules/site { Window }
import ../state
import ../words
import ./key
import ./surface { Surface }

// A window is held by its arrow. `grip` is where a neighbor's middle is from the pointer.
data Held { part: Part, grip: Point = origin }

// The frame stays as it was when the drag began, or the map would slide about under the pointer.
data Drag { held: Held, frame: Frame }

pub view Plan() {
  var drag: Drag? = none
  live frame = @drag?.frame else Frame.around(state.blocks, state.site.windows)
  live knobs = @frame.knobs(state.site.windows)
  live tags = @frame.tags(state.blocks, @knobs.map(it => it.spot))

  // This follows the steps in presses.stet. A finger that holds something isn't scrolling, so only
  // one on open ground has to wait.
  action grab(spot: Spot) {
    restart if running

    held = held_at(@frame, @knobs, @tags, spot)
    if held is some(it) { @drag = Drag { held: it, frame: @frame } }
    _ = await presses.finish_typing_unless_scroll(can_scroll: held is none)
    if held is some(it) { editing.show_fields(it.part) }
  }

  fn move_to(spot: Spot) {
    current = copy (@drag else return)
    place(current.held, current.frame.point(spot))
  }

  fn release() {
    @drag = none
    state.finish_drag()
  }

  <Surface
    class="plan"
    width={width}
    height={height}
    has_slack={true}
    role="img"
    aria-label="The site from above"
    on.grab={grab(value)}
    on.drag={move_to(value)}
    on.release={release()}
  >
    <Shadows frame={@frame}/>
    <OwnBuilding frame={@frame}/>
    for index, block in state.blocks key index {
      <Footprint frame={@frame} index={index} block={block}/>
    }
    <SunRays frame={@frame}/>
    <Arrows frame={@frame} knobs={@knobs}/>
    <key.Pointers tags={@tags}/>
    for tag in @tags { <key.Number class="label" tag={tag}/> }
    <path
      class="mark"
      d="M16,26V10m-4,6l4,-7l4,7M10,{height - 13.0}v4h{@frame.bar_meters() * @frame.scale}v-4"
    />
    <text class="note" x="24" y="22">"N"</text>
    <text class="note" x="14" y={height - 14.0}>"{@frame.bar_meters()} m"</text>
    <text class="note tip" x={width - 8.0} y="17">
      "Drag a building or {if state.has_several_windows { "an" } else { "the" }} arrow"
    </text>
  </Surface>
  <key.Key/>
  if state.has_several_windows { <key.WindowKey/> }
  for undoable in state.undoable_drags { <UndoOffer undoable={undoable}/> }
}

// Its toast goes when it does, which is as soon as the drag has nothing left to put back.
view UndoOffer(undoable: Undoable) {
  task offer {
    name = state.shown_name(undoable.part)
    notice = match undoable.part.kind {
      :neighbor => "Moved {name}."
      :window if state.has_several_windows => "Turned {name}."
      :window => "Turned the window."
    }

    if await toasts.show_with_button(notice, "Undo") {
      state.undo_drag(undoable.drag)
    } else {
      state.keep_drag(undoable.drag)
    }
  }
}

fn held_at(frame: Frame, knobs: [Tag], tags: [Tag], spot: Spot) -> Held? {
  knob = try knobs.min_by(it => spot.distance_to(it.spot))
  if spot.distance_to(knob.spot) < 14.0 { return Held { part: Part(:window, knob.index) } }

  // A number stands for its own neighbor, even if it had to go on top of another.
  (point, blocks) = (frame.point(spot), state.blocks)
  index = match tags.first_where(tag => map.tag_room.covers(tag, spot)) {
    some(tag) => tag.index
    none => try blocks.find_last_where(block => block.is_within(6.0 / frame.scale, point))
  }

  Held { part: Part(:neighbor, index), grip: blocks[index].center - point }
}

fn place(held: Held, point: Point) {
  state.drag_site(site => match held.part.kind {
    :window => if edit site.windows.get(held.part.index) is some(window) {
      window.facing = nearest_bearing((point - window.place()).degrees())
    }
    :neighbor => if edit site.buildings.get(held.part.index) is some(building) {
      building = moved_to(building, point + held.grip)
    }
  })
}

view Shadows(frame: Frame) {
  live elevation = state.site.elevation(state.floor)
  live pieces = state.blocks.flat_map(it => map.shadow(it, state.ray, @elevation))

  <rect class="ground" class.night={state.light == :night} width={width} height={height}/>
  <path class="shadows" d={@pieces.map(piece => frame.outline(piece)).join("")}/>
}

fn facing_out(spot: Spot, window: Window) -> Text {
  "translate({spot.x} {spot.y}) rotate({window.facing})"
}

// Only the walls matter, so the building behind them isn't drawn to scale.
view OwnBuilding(frame: Frame) {
  for index, window in state.site.windows key index {
    <g transform={facing_out(frame.spot(window.place()), window)}>
      if state.has_several_windows {
        <rect class="own-building" x="-11" width="22" height="6" rx="1.5"/>
      } else {
        <rect class="own-building" x="-22" width="44" height="26" rx="1.5"/>
      }
      if index == state.window_index { <path class="wall-line" d="M-500,0H500"/> }
    </g>
  }
}

// The knobs come last, so that no shaft crosses a letter.
view Arrows(frame: Frame, knobs: List<Tag>) {
  for knob in knobs {
    window = state.site.windows.get(knob.index) else continue
    place = frame.spot(window.place())
    <path class="shaft" d={path.line([place, knob.anchor, knob.spot])}/>
    <rect
      class="pane"
      class.lit={state.window_lights[knob.index] == :sunny}
      transform={facing_out(place, window)}
      x="-7"
      y="-2.5"
      width="14"
      height="5"
    />
  }
  for knob in knobs {
    window = state.site.windows.get(knob.index) else continue
    <g class="arrow" class.chosen={state.has_several_windows and knob.index == state.window_index}>
      <g transform={facing_out(knob.spot, window)}>
        if state.has_several_windows { <path class="point" d="M-6.5,-6L0,-14L6.5,-6Z"/> }
        <circle r="9"/>
        if not state.has_several_windows { <path class="head" d="M-4,2l4,-5l4,5"/> }
      </g>
      if state.has_several_windows {
        <text x={knob.spot.x} y={knob.spot.y}>{words.window_letter(knob.index)}</text>
      }
    </g>
  }
}

view Footprint(frame: Frame, index: Int, block: Block) {
  <path
    class="footprint"
    class.selected={editing.topic == :neighbors and state.neighbor_index == index}
    data-tone={words.tone(:blocked(:building(index)))}
    d={frame.outline(block.corners())}
  />
}

view SunRays(frame: Frame) {
  live far = compass.toward(state.ray.azimuth()) * (width / frame.scale)

  for index, window in state.site.windows if state.light != :night key index {
    <path
      class="sun-ray"
      class.blocked={state.window_lights[index] != :sunny}
      d={path.line([frame.spot(window.place()), frame.spot(window.place() + @far)])}
    />
  }
}
