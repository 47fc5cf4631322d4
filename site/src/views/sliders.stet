// Sliders that a scroll doesn't move. `on.slide` comes once any typed number has been finished.
import widgets/range_slider { Range }
import ../presses

pub view Slider(number: F64, on.slide: F64, ...input) {
  action slide(to: F64) {
    restart if running

    if await presses.finish_typing_unless_scroll() { on.slide(to) }
  }

  <input ... type="range" value={number} on.input={slide(value)}/>
}

// It has two thumbs, and runs from 0 to `max`. If they meet, they go back to where they were.
pub view RangeSlider(
  range: Range,
  max: Int,
  step: Int,
  low_label: Str,
  high_label: Str,
  on.slide: Range,
  ...div,
) {
  var thumbs = range

  task follow_range {
    restart on range

    @thumbs = range
  }

  action slide() {
    restart if running

    if await presses.finish_typing_unless_scroll() and @thumbs.low < @thumbs.high {
      on.slide(@thumbs)
    } else {
      @thumbs = range
    }
  }

  <range_slider.Slider
    ...
    low_label={low_label}
    high_label={high_label}
    min={0}
    max={max}
    step={step}
    value={edit @thumbs}
    on.input={slide()}
  />
}
