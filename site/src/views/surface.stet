// Follows one pointer over a drawing. `Picture` adds the care that scrolling and typing need.
import page { Rect }
import ../drawing/path { Spot }

// `box` is where the picture was when it was pressed. A press can change what's around it, which
// shifts or resizes it, and that mustn't count as a move. `box` and `start` are in pixels.
data Press { pointer: Int, box: Rect, start: Spot, is_drag: Bool = false }

fn pixel(event: PointerEvent) -> Spot { Spot { x: event.client_x, y: event.client_y } }

// How many pixels a pointer has to move before its press is a drag.
fn slack(event: PointerEvent) -> F64 {
  if event.touch or event.pen { 10.0 } else { 5.0 }
}

// The handlers get the pointer's place in the picture's own units. `on.grab` comes first, then
// `on.drag` at each move, and then `on.release`, however it ends. With `has_slack`, the moves only
// count once the pointer has gone further than a click would slip.
pub view Surface(
  width: F64,
  height: F64,
  has_slack: Bool = false,
  children: view(),
  on.grab: Spot,
  on.drag: Spot,
  on.release,
  ...svg,
) {
  var held: Press? = none

  fn spot(box: Rect, event: PointerEvent) -> Spot {
    Spot {
      x: (event.client_x - box.x) / box.width * width,
      y: (event.client_y - box.y) / box.height * height,
    }
  }

  fn press(event: PointerEvent) {
    is_second_finger = event.touch and @held is not none
    if event.button != 0 or is_second_finger { return }
    (left, top) = (event.client_x - event.x, event.client_y - event.y)
    box = Rect { x: left, y: top, width: event.width, height: event.height }
    @held = Press { pointer: event.id, box, start: pixel(event), is_drag: not has_slack }
    on.grab(spot(box, event))
  }

  fn follow(event: PointerEvent) {
    current = copy (@held else return)
    if current.pointer != event.id { return }
    if current.is_drag or pixel(event).distance_to(current.start) >= slack(event) {
      @held = Press { ..current, is_drag: true }
      on.drag(spot(current.box, event))
    }
  }

  fn release(event: PointerEvent) {
    if @held?.pointer != event.id { return }
    @held = none
    on.release()
  }

  <svg
    ...
    viewBox="0 0 {width} {height}"
    on.pointerdown={press(event)}
    on.pointermove={follow(event)}
    on.pointerup={release(event)}
    on.pointercancel={release(event)}
    on.lostpointercapture={release(event)}
  >
    children()
  </svg>
}
