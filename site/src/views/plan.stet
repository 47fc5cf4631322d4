// The site from above. Neighbors can be dragged about, and the window turned by its arrow.
import widgets/toasts
import ../drawing/map { Frame, height, width }
import ../drawing/path { Spot }
import ../drawing/tags { Tag }
import ../editing
import ../rules/block { Block, moved_to }
import ../rules/compass { Point, nearest_bearing, origin }
import ../rules/drags { Undoable }
import ../state
import ../words
import ./key
import ./surface { Surface }

const arrow_length = 36.0

// `grip` is where a building's middle is from the pointer.
type Held = arrow | building(index: Int, grip: Point)

// The frame stays as it was when the drag began, or the map would slide about under the pointer.
data Drag { held: Held, frame: Frame, start: Spot, has_moved: Bool = false }

pub view Plan() {
  var drag: Drag? = none
  live frame = @drag?.frame else Frame.around(state.apartment.outlooks[0].blocks)
  live tags = @frame.tags(state.apartment.outlooks[0].blocks, knob(@frame))

  fn grab(spot: Spot) {
    held = held_at(@frame, @tags, spot) else return
    @drag = Drag { held, frame: @frame, start: spot }
    match held {
      :arrow => editing.open(:apartment)
      :building(index, _) => editing.select(index)
    }
  }

  // A press that hardly moves only chooses a neighbor, and leaves its measurements as they are.
  fn move_to(spot: Spot) {
    current = copy (@drag else return)
    if not current.has_moved and (spot.x - current.start.x).hypot(spot.y - current.start.y) < 4.0 {
      return
    }

    @drag = Drag { ..current, has_moved: true }
    place(current.held, current.frame.point(spot))
  }

  fn release() {
    @drag = none
    state.finish_drag()
  }

  <Surface
    class="plan"
    width={width}
    height={height}
    role="img"
    aria-label="The site from above"
    on.grab={grab(value)}
    on.point={move_to(value)}
    on.release={release()}
  >
    <Shadows frame={@frame}/>
    <OwnBuilding frame={@frame}/>
    for index, block in state.apartment.outlooks[0].blocks key index {
      <Footprint frame={@frame} index={index} block={block}/>
    }
    <SunRay frame={@frame}/>
    <Arrow frame={@frame}/>
    <key.Pointers tags={@tags}/>
    for tag in @tags { <key.Number class="label" tag={tag}/> }
    <path
      class="mark"
      d="M16,26V10m-4,6l4,-7l4,7M10,{height - 13.0}v4h{@frame.bar_meters() * @frame.scale}v-4"
    />
    <text class="note" x="24" y="22">"N"</text>
    <text class="note" x="14" y={height - 14.0}>"{@frame.bar_meters()} m"</text>
    <text class="note tip" x={width - 8.0} y="17">"Drag a building or the arrow"</text>
  </Surface>
  <key.Key/>
  for undoable in state.undoable_drags { <UndoOffer undoable={undoable}/> }
}

// Its toast goes when it does, which is as soon as the drag has nothing left to put back.
view UndoOffer(undoable: Undoable) {
  task offer {
    notice = match undoable.part {
      :neighbor(index) => "Moved {state.neighbor_names[index]}."
      :window(_) => "Turned the window."
    }

    if await toasts.show_with_button(notice, "Undo") {
      state.undo_drag(undoable.drag)
    } else {
      state.keep_drag(undoable.drag)
    }
  }
}

fn knob(frame: Frame) -> Spot {
  frame.spot(state.apartment.outlooks[0].outward * (arrow_length / frame.scale))
}

fn held_at(frame: Frame, tags: [Tag], spot: Spot) -> Held? {
  if (spot.x - knob(frame).x).hypot(spot.y - knob(frame).y) < 14.0 { return :arrow }

  // A number stands for its own neighbor, even if it had to go on top of another.
  (point, blocks) = (frame.point(spot), state.apartment.outlooks[0].blocks)
  index = match tags.first_where(tag => map.tag_room.covers(tag, spot)) {
    some(tag) => tag.index
    none => try blocks.find_last_where(block => block.is_within(6.0 / frame.scale, point))
  }

  :building(index, blocks[index].center - point)
}

fn place(held: Held, point: Point) {
  state.drag_site(site => match held {
    :arrow => site.windows[0].facing = nearest_bearing(point.degrees())
    :building(index, grip) => if edit site.buildings.get(index) is some(building) {
      building = moved_to(building, point + grip)
    }
  })
}

view Shadows(frame: Frame) {
  live elevation = state.site.elevation(state.floor)
  live pieces =
    state.apartment.outlooks[0].blocks.flat_map(it => map.shadow(it, state.ray, @elevation))

  <rect class="ground" class.night={state.light == :night} width={width} height={height}/>
  <path class="shadows" d={@pieces.map(piece => frame.outline(piece)).join("")}/>
}

fn facing_out(frame: Frame) -> Text {
  "translate({frame.spot(origin).x} {frame.spot(origin).y}) rotate({state.site.windows[0].facing})"
}

// Only the wall matters, so the building behind it isn't drawn to scale.
view OwnBuilding(frame: Frame) {
  <g transform={facing_out(frame)}>
    <path class="wall-line" d="M-500,0H500"/>
    <rect class="own-building" x="-22" width="44" height="26" rx="1.5"/>
  </g>
}

view Arrow(frame: Frame) {
  <g class="arrow" transform={facing_out(frame)}>
    <path class="shaft" d="M0,0V{-arrow_length}"/>
    <rect class="pane" class.lit={state.light == :sunny} x="-7" y="-2.5" width="14" height="5"/>
    <circle cy={-arrow_length} r="9"/>
    <path class="head" d="M-4,{2.0 - arrow_length}l4,-5l4,5"/>
  </g>
}

view Footprint(frame: Frame, index: Int, block: Block) {
  <path
    class="footprint"
    class.selected={editing.topic == :neighbors and editing.selected == index}
    data-tone={words.tone(:blocked(:building(index)))}
    d={frame.outline(block.corners())}
  />
}

view SunRay(frame: Frame) {
  live far = compass.toward(state.ray.azimuth()) * (width / frame.scale)

  if state.light != :night {
    <path
      class="sun-ray"
      class.blocked={state.light != :sunny}
      d={path.line([frame.spot(origin), frame.spot(@far)])}
    />
  }
}
