// What has been entered, and all that follows from it.
import storage
import ./names
import ./rules/advice { Advice }
import ./rules/apartment { Apartment }
import ./rules/calendar { Day, Minute, Month, days_in_year, minutes_in_day }
import ./rules/daylight { Daylight }
import ./rules/drags { Drags }
import ./rules/parts { Kind, Loose, Part }
import ./rules/quantities { Quantity }
import ./rules/site { Site }
import ./rules/study { Study, example }
import ./rules/sun
import ./rules/wish { Season, Wish }
import ./rules/year { Year }
import ./words

live saved = storage.slot("study", example, on.outside_change: note_replacement())
pub live study = @saved.value

// Whether the example is standing in for a saved study that can't be read. If nothing can be saved,
// that study is still there after the entries have changed.
pub live is_unreadable = @saved.is_unreadable and @study == example

// Goes up each time that the study may have become another one, here or in another tab.
pub var replacements = 0

// Each change to the site is noted here, so that a drag's Undo knows what it may put back.
var drags = Drags()
pub live undoable_drags = @drags.undoable()

fn note_replacement() {
  @replacements += 1
  @drags = Drags()
}

pub live site = @study.site
pub live floor = @study.floor
pub live wish = @study.wish
pub live window_names = names.of_windows(@site.windows)
pub live has_several_windows = @site.windows.size > 1
pub live neighbor_names = names.of_neighbors(@site.buildings)

pub fn shown_names(kind: Kind) -> List<Text> {
  match kind {
    :window => @window_names
    :neighbor => @neighbor_names
  }
}

pub fn shown_name(part: Part) -> Text { shown_names(part.kind)[part.index] }

// This goes after a heading, to say whose sun it is.
pub live scope = if @has_several_windows { ", at any window" } else { "" }
pub live date_range = @wish.date_range(@site.latitude)

var chosen_window = 0
var chosen_neighbor = 0

// The window and the neighbor whose fields are shown. These stay valid however the lists change.
pub live window_index = min(@chosen_window, @site.windows.size - 1)
pub live window = @site.windows[@window_index]

pub live neighbor_index: Int? = if @site.buildings.is_empty() {
  none
} else {
  min(@chosen_neighbor, @site.buildings.size - 1)
}

// The moment that's being looked at.
pub var day: Day = @wish.day_in_season(@site.latitude, Month.december.day(21))
pub var minute: Minute = 12 * 60 + 30

pub live apartment = Apartment(@site)

// The neighbors as they're entered, which is from the first window.
pub live blocks = @apartment.outlooks[0].blocks
pub live has_overhang = @apartment.has_overhang(@floor)
pub live advice = Advice(@apartment, @wish)
pub live year = Year(@apartment, @floor)
pub live daylight = Daylight(@apartment, @floor, @day)
pub live ray = sun.track(@site.latitude, @day).ray(@minute)
pub live light = @apartment.light(@floor, @ray)

// The day and the moment at each window by itself, and at the chosen one.
pub live window_days =
  List.filled_by(@apartment.outlooks.size, i => Daylight(@apartment.only(i), @floor, @day))

pub live window_lights = @apartment.outlooks.map(it => it.light(@floor, @ray))
pub live outlook = @apartment.outlooks[@window_index]
pub live window_day = @window_days[@window_index]
pub live window_light = @window_lights[@window_index]

// What to say of each window, if its place is within a neighbor's outline.
pub live place_warnings = List.filled_by(@window_names.size, i => {
  words.place_warning(@window_names[i], @neighbor_names, @apartment.outlooks[i].blocks)
})

// No proof reaches these live values. So after each event of each page test, check that the day,
// the year, the moment and the advice are all about the site and the floor that were entered.
tested claim @daylight == Daylight(Apartment(@study.site), @study.floor, @day)
tested claim @year.days[@day] == @daylight
tested claim @daylight.periods.any(it => it.from <= @minute < it.to and it.light == @light)
tested claim @window_day.periods.any(it => it.from <= @minute < it.to and it.light == @window_light)
tested claim (@light == :sunny) == @window_lights.has(:sunny)

tested claim if @study.wish.is_all_day() and @date_range.has(@day) {
  @advice.ratings[@study.floor - 1].least <= @daylight.sunny
    and (@daylight.sunny >= @study.wish.minutes
      or not (@advice.lowest_floor is some(lowest) and lowest <= @study.floor))
}

fn set_study(new_study: Study) { @saved.set(new_study) }

pub fn replace_study(new_study: Study) {
  note_replacement()
  set_study(new_study)
  show_season()
}

// Returns the site as it was.
fn edit_site(change: fn(edit Site)) -> Site {
  before = copy @site
  var changed = copy before
  change(edit changed)
  set_study(@study.with_site(changed))
  before
}

// This can't add or remove a window or a neighbor.
pub fn change_site(change: fn(edit Site)) {
  before = edit_site(change)
  @drags.note_entry(before, @site)
}

pub fn set_number(quantity: Quantity, index: Int, number: F64) {
  before = copy @site
  var changed = copy @study
  quantity.set_in(edit changed, index, number)
  set_study(changed)
  @drags.note_entry(before, @site)
}

pub fn insert_part(index: Int, loose: Loose) {
  _ = edit_site(it => loose.insert_in(edit it, index))
  @drags.note_insertion(Part(loose.kind(), index))
}

pub fn remove_part(part: Part) -> Loose {
  var changed = copy @site
  removed = part.remove_from(edit changed)
  set_study(@study.with_site(changed))
  @drags.note_removal(part)
  removed
}

pub fn choose(part: Part) {
  match part.kind {
    :window => @chosen_window = part.index
    :neighbor => @chosen_neighbor = part.index
  }
}

pub fn drag_site(change: fn(edit Site)) {
  before = edit_site(change)
  @drags.note_move(before, @site)
}

pub fn finish_drag() { @drags.finish(@site) }
pub fn undo_drag(drag: Int) { _ = edit_site(it => @drags.undo(drag, edit it)) }
pub fn keep_drag(drag: Int) { @drags.keep(drag) }

pub fn change_wish(change: fn(edit Wish)) {
  var changed = copy @wish
  change(edit changed)
  set_study(Study { ..@study, wish: changed })
}

pub fn choose_season(season: Season) {
  change_wish(it => it.season = season)
  show_season()
}

pub fn show_season() { @day = @wish.day_in_season(@site.latitude, @day) }

// The season moves when the latitude crosses the equator, and another tab can move it too.
task follow_season {
  restart on @date_range

  show_season()
}

pub fn set_floor(new_floor: Int) {
  set_study(Study { ..@study, floor: new_floor.clamp(1, @site.floors) })
}

pub fn set_day(new_day: Int) { @day = new_day.clamp(0, days_in_year - 1) }

pub fn set_minute(new_minute: Int) {
  play.stop()
  @minute = new_minute.clamp(0, minutes_in_day - 1)
}

const minutes_a_second = 75.0

// Runs the day to sunset. It starts over from sunrise if the sun is down, or about to be.
pub action play() {
  skip if running

  (sunrise, sunset) = @daylight.sunrise_and_sunset() else return
  var time = F64(if sunrise <= @minute < sunset - 1 { @minute } else { sunrise })
  var last_frame = await Window.next_frame()
  loop {
    now = await Window.next_frame()

    // A hidden tab gets no frames, so limit the gap. The date may have changed meanwhile, too.
    time += min(now - last_frame, 100.0) / 1000.0 * minutes_a_second
    last_frame = now
    (_, end) = @daylight.sunrise_and_sunset() else return
    @minute = time.to_int_clamped(0, end - 1)
    if @minute == end - 1 { return }
  }
}

pub fn pause() { play.stop() }
