// A picture that can be pressed and dragged on.
import ../drawing/path { Spot }

// `on.point` gets the pointer's place in the picture's own units, for as long as it's held down.
pub view Surface(width: F64, height: F64, children: view(), on.point: Spot, ...svg) {
  var held_pointer: Int? = none

  fn press(event: PointerEvent) {
    if event.button != 0 { return }
    @held_pointer = event.id

    // A finger may only be starting to scroll the page, so it counts once it moves or lifts.
    if not event.touch { follow(event) }
  }

  fn follow(event: PointerEvent) {
    if @held_pointer != event.id { return }
    on.point(Spot { x: event.x / event.width * width, y: event.y / event.height * height })
  }

  fn lift(event: PointerEvent) {
    if event.touch { follow(event) }
    @held_pointer = none
  }

  <svg
    ...
    viewBox="0 0 {width} {height}"
    on.pointerdown={press(event)}
    on.pointermove={follow(event)}
    on.pointerup={lift(event)}
    on.pointercancel={@held_pointer = none}
  >
    children()
  </svg>
}
