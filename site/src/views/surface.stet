// A picture that can be pressed and dragged on.
import ../drawing/path { Spot }
import ../presses

// The handlers get the pointer's place in the picture's own units. `on.grab` comes first, then
// `on.drag` at each move, and then `on.release`, however the press ends. Those don't tell a scroll
// from a drag, so a picture that lets the page scroll uses `on.point`. That gets the press and its
// moves too, but only once they're known to be meant.
pub view Surface(
  width: F64,
  height: F64,
  children: view(),
  on.grab: Spot,
  on.drag: Spot,
  on.release,
  on.point: Spot,
  ...svg,
) {
  var held_pointer: Int? = none

  // Where the picture's top was when it was pressed. A drag can change the answer above it, which
  // pushes it up or down, and that mustn't count as a move.
  var top = 0.0

  fn spot(event: PointerEvent) -> Spot {
    Spot { x: event.x / event.width * width, y: (event.client_y - @top) / event.height * height }
  }

  fn press(event: PointerEvent) {
    is_second_finger = event.touch and @held_pointer is not none
    if event.button != 0 or is_second_finger { return }
    (@held_pointer, @top) = (event.id, event.client_y - event.y)
    on.grab(spot(event))
    point(spot(event))
  }

  fn follow(event: PointerEvent) {
    if @held_pointer != event.id { return }
    on.drag(spot(event))
    point(spot(event))
  }

  action point(at: Spot) {
    restart if running

    if await presses.is_meant() { on.point(at) }
  }

  fn release(event: PointerEvent) {
    if @held_pointer != event.id { return }
    @held_pointer = none
    on.release()
  }

  <svg
    ...
    viewBox="0 0 {width} {height}"
    on.pointerdown={press(event)}
    on.pointermove={follow(event)}
    on.pointerup={release(event)}
    on.pointercancel={release(event)}
    on.lostpointercapture={release(event)}
  >
    children()
  </svg>
}
