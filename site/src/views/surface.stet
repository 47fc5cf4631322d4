// A picture that can be pressed and dragged on.
import ../drawing/path { Spot }

// The handlers get the pointer's place in the picture's own units. `on.grab` comes first, then
// `on.point` for as long as the pointer is down, and then `on.release`, however the press ends.
pub view Surface(
  width: F64,
  height: F64,
  children: view(),
  on.grab: Spot,
  on.point: Spot,
  on.release,
  ...svg,
) {
  var held_pointer: Int? = none

  // Where the picture's top was when it was pressed. A drag can change the answer above it, which
  // pushes it up or down, and that mustn't count as a move.
  var top = 0.0

  fn spot(event: PointerEvent) -> Spot {
    Spot { x: event.x / event.width * width, y: (event.client_y - @top) / event.height * height }
  }

  fn press(event: PointerEvent) {
    is_second_finger = event.touch and @held_pointer is not none
    if event.button != 0 or is_second_finger { return }
    (@held_pointer, @top) = (event.id, event.client_y - event.y)
    on.grab(spot(event))

    // A finger may only be starting to scroll the page, so it counts once it moves or lifts.
    if not event.touch { follow(event) }
  }

  fn follow(event: PointerEvent) {
    if @held_pointer == event.id { on.point(spot(event)) }
  }

  fn release(event: PointerEvent) {
    if @held_pointer != event.id { return }
    @held_pointer = none
    on.release()
  }

  <svg
    ...
    viewBox="0 0 {width} {height}"
    on.pointerdown={press(event)}
    on.pointermove={follow(event)}
    on.pointerup={
      if event.touch { follow(event) }
      release(event)
    }
    on.pointercancel={release(event)}
    on.lostpointercapture={release(event)}
  >
    children()
  </svg>
}
