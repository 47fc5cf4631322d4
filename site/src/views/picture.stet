// A picture to choose something on, which a finger can also scroll the page from. Its style needs
// `touch-action: pan-y`.
import ../drawing/path { Spot }
import ../presses
import ./surface { Surface }

// Both handlers are called for the press and for each move, unless that's a scroll. `on.point` gets
// the pointer's place while the picture is still as it was drawn, and may set the day or the time.
// An entry has to wait for `on.enter`, which comes once any typed number has been finished.
pub view Picture(width: F64, height: F64, children: view(), on.point: Spot, on.enter, ...svg) {
  action choose(spot: Spot) {
    restart if running

    if await presses.finish_typing_unless_scroll(read: () => _ = on.point(spot)) { on.enter() }
  }

  <Surface ... width={width} height={height} on.grab={choose(value)} on.drag={choose(value)}>
    children()
  </Surface>
}
