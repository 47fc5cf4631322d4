// A picture that can be pressed and dragged on.
import ../drawing/path { Spot }

// `on.point` gets the pointer's place in the picture's own units, for as long as it's held down.
pub view Surface(width: F64, height: F64, children: view(), on.point: Spot, ...svg) {
  var held_pointer: Int? = none

  fn follow(event: PointerEvent) {
    if @held_pointer != event.id { return }
    on.point(Spot { x: event.x / event.width * width, y: event.y / event.height * height })
  }

  <svg
    ...
    viewBox="0 0 {width} {height}"
    on.pointerdown={
      if event.button == 0 { @held_pointer = event.id }
      follow(event)
    }
    on.pointermove={follow(event)}
    on.pointerup={@held_pointer = none}
    on.pointercancel={@held_pointer = none}
  >
    children()
  </svg>
}
