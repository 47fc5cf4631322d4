// Says when a press may act. A button or a switch waits for its click, and needs none of this. A
// slider or a picture acts sooner, so each of its presses and moves takes these steps, in order:
//
// 1. Wait until it's known not to be a finger that's scrolling the page.
// 2. Read what's under the pointer, since the next step can redraw it.
// 3. Finish any number that's being typed, since the next step can take its field away.
// 4. Change the entries, so that the press has the last word.
//
// A new control gets all that by being a `Slider` or a `RangeSlider` from views/sliders.stet, or a
// `Picture` from views/picture.stet. Only the plan, where a finger drags, takes the steps itself.
import browser
import ./drawing/path { Spot }

// A browser waits for a finger to move up to 15 pixels, and then scrolls unless it went sideways.
const sideways_pixels = 16.0

// Where each finger landed, for as long as it could still turn out to be scrolling.
var undecided = Map<Int, Spot>()
var is_scrolling = false

// How many presses there have been, of a pointer or a key.
pub var count = 0

// These hear each event before any control does.
task watch_presses {
  window.on_pointerdown(event => note_landing(event), capture: true)
  window.on_pointermove(event => note_move(event), capture: true)
  window.on_pointerup(event => _ = @undecided.swap_remove(event.pointer_id), capture: true)
  window.on_pointercancel(_ => (@undecided, @is_scrolling) = (Map(), true), capture: true)

  // A slider still hears a finger after the browser has taken it over.
  window.on_touchend(event => if event.touches.is_empty() { @is_scrolling = false }, capture: true)
  window.on_keydown(_ => note_press(), capture: true)
}

fn note_press() { (@count, @is_scrolling) = (@count + 1, false) }

fn note_landing(event: browser.PointerEvent) {
  note_press()

  // A pen that opens a menu may never be heard to lift, and mustn't hold up later presses.
  if event.is_primary { @undecided = Map() }

  // Two fingers mean a scroll or a pinch, even where the browser won't do either.
  @is_scrolling = not @undecided.is_empty()

  // A pen scrolls as a finger does.
  if event.pointer_type == "mouse" { return }
  @undecided[event.pointer_id] = Spot { x: event.client_x, y: event.client_y }
}

fn note_move(event: browser.PointerEvent) {
  start = @undecided.get(event.pointer_id) else return
  (across, down) = ((event.client_x - start.x).abs(), (event.client_y - start.y).abs())
  if across >= sideways_pixels and across > down { _ = @undecided.swap_remove(event.pointer_id) }
}

// Takes the first three steps, where `read` is the second. Returns whether to take the fourth.
pub fn finish_typing_unless_scroll(can_scroll: Bool = true, read: fn() = read_nothing) -> Bool {
  if can_scroll and await is_scroll() { return false }
  read()
  await finish_typing()
  true
}

pub fn read_nothing() {}

// With a finger, this waits until that has lifted, gone sideways or begun to scroll.
fn is_scroll() -> Bool {
  await until @undecided.is_empty()
  @is_scrolling
}

// The browser only finishes a field when the focus leaves it. That's after a press has been heard,
// which may have taken the field away or changed its number.
fn finish_typing() {
  field = document.query_selector("input[inputmode]:focus") else return
  field.blur()

  // If the field went any sooner, Stet would add a notice of its own for text that isn't a number.
  await sleep(0s)
}
