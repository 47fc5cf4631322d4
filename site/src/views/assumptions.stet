// What a buyer should know before relying on the figures.
import ../rules/site { Balcony, window_height }
import ../state

pub view Assumptions() {
  <section class="panel" id="assumptions">
    <header><h2>"What these figures assume"</h2></header>
    <ul>
      <li>
        <strong>"Clear skies. "</strong>
        "This is the most sun that the window could get. Clouds, trees, hills and reflections are left out."
      </li>
      <li>
        <strong>"Solar time. "</strong>
        "The sun is highest at 12:00. Local clocks can differ from that by an hour or two."
      </li>
      <li>
        <strong>"The year 2028. "</strong>
        "The figures are for that year. Other years differ a little, most where the sun skims a roof."
      </li>
      <li>
        <strong>"The middle of the window. "</strong>
        "A minute is sunny if the middle of the sun can be seen from there, {window_height} m above the floor."
      </li>
      <li>
        <strong>"A window that’s flush with the wall. "</strong>
        "Sun that grazes the wall counts. A recessed window, or a balcony with side screens, gets less."
      </li>
      <li>
        <strong>"Boxes on level ground. "</strong>
        "If several things hide the sun at once, the minute is counted against the nearest."
      </li>
      <li>
        <strong>"Only the window’s own wall and overhang. "</strong>
        "A wing of the same building has to be entered as a neighbor."
      </li>
      if state.has_several_windows {
        <li>
          <strong>"Sun at any window. "</strong>
          "A minute that no window gets is counted against a neighbor if one hides it from some "
          "window, then against an overhang, and otherwise against the wall."
        </li>
      }
    </ul>
    <Measurements/>
  </section>
}

// A printout has no fields, so this says what was entered.
view Measurements() {
  live site = state.site
  live first = @site.windows[0]

  <div class="measurements">
    <p>
      "Latitude {@site.latitude}°. Floor {state.floor} of {@site.floors}, at {@site.floor_height} m each. "
      if state.has_several_windows {
        "The top floor has {if @site.has_top_overhang { "the overhangs too" } else { "no overhangs" }}. "
        "Places and neighbors are measured from {state.window_names[0]}."
      } else if @site.has_top_overhang {
        "The window faces {@first.facing}°, under an overhang {size_of(@first.balcony)}. The top floor has an overhang."
      } else {
        "The window faces {@first.facing}°. The top floor has no overhang, and any floor below it has one {size_of(@first.balcony)}."
      }
    </p>
    for index, it in @site.windows if state.has_several_windows key index {
      <p>
        "{state.window_names[index]}: "
        if index > 0 { "{it.distance} m away at {it.bearing}°, " }
        "facing {it.facing}°, with an overhang {size_of(it.balcony)}."
      </p>
    }
    for index, it in @site.buildings key index {
      <p>
        "{state.neighbor_names[index]}: {it.distance} m away at {it.bearing}°, {it.height} m high, "
        "{it.width} m wide and {it.depth} m deep, rotated {it.rotation}°."
      </p>
    }
  </div>
}

fn size_of(balcony: Balcony) -> Text { "{balcony.depth} m deep and {balcony.width} m wide" }
