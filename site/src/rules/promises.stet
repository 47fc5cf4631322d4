// The brief's rules from end to end, in terms of what was entered. Nothing here runs.
import ./advice { Advice }
import ./apartment { Apartment }
import ./block { Block }
import ./calendar { Day, Minute, minutes_in_day }
import ./compass { toward }
import ./floors { sun_minutes }
import ./outlook { Outlook, is_well_above, is_well_below }
import ./site { Floor, Site, Window }
import ./sun { Ray }
import ./wish { Hours, Wish }
import ./year { Year }

// A buyer is never promised sun unless one window has it both in front of its own wall and clear of
// every entered neighbor.
pub proof fn sun_is_really_in_sight(site: Site, floor: Floor, day: Day, minute: Minute) {
  require Apartment(site).light_at(floor, day, minute) == :sunny

  spec ray = sun.track(site.latitude, day).ray(minute)
  claim ray.up > 0.0 and any window in site.windows { is_in_sight(site, window, floor, ray) }
}

spec fn is_in_sight(site: Site, window: Window, floor: Floor, ray: Ray) -> Bool {
  ray.level.along(toward(F64(window.facing))) > 0.0 and every building in site.buildings {
    if Block(building, window.place()).shadow_top(ray) is some(top) {
      not is_well_above(top, floor, site.floor_height)
    }
  }
}

// The switch gives the top floor open sky, and changes nothing on any other.
pub proof fn only_the_top_floor_can_be_open(site: Site, floor: Floor, day: Day, minute: Minute) {
  spec covered = Site { ..site, has_top_overhang: true }
  spec light = Apartment(site).light_at(floor, day, minute)
  claim if floor < site.floors { light == Apartment(covered).light_at(floor, day, minute) }
  claim if floor == site.floors and not site.has_top_overhang { light != :blocked(:balcony) }

  spec ray = sun.track(site.latitude, day).ray(minute)
  if floor < site.floors {
    apartment.follows_its_windows(Apartment(site), Apartment(covered), floor, ray)
  }
}

// A neighbor that's named is the one at that place in the list, and its shadow reaches a window.
pub proof fn blame_is_deserved(site: Site, floor: Floor, day: Day, minute: Minute) {
  spec ray = sun.track(site.latitude, day).ray(minute)
  claim if Apartment(site).light_at(floor, day, minute) is :blocked(:building(i)) {
    0 <= i < site.buildings.size and any window in site.windows {
      Block(site.buildings[i], window.place()).shadow_top(ray) is some(top)
        and not is_well_below(top, floor, site.floor_height)
    }
  }
}

// Nobody is sent up a floor on account of a neighbor whose roof is already below their windows.
pub proof fn a_lower_neighbor_takes_no_sun(site: Site, floor: Floor, day: Day, minute: Minute) {
  claim if Apartment(site).light_at(floor, day, minute) is :blocked(:building(i)) {
    0 <= i < site.buildings.size
      and not is_well_below(site.buildings[i].height, floor, site.floor_height)
  }
}

// A buyer who takes the recommended floor, or one above it, has their sun on every day.
pub proof fn advice_holds_all_season(site: Site, wish: Wish, floor: Floor, day: Day) {
  require floor <= site.floors and wish.covers(site.latitude, day)
  claim if Advice(Apartment(site), wish) returns advice and advice.lowest_floor is some(lowest) {
    lowest <= site.floors
      and (floor < lowest or sun_minutes(Apartment(site), floor, day, wish.times()) >= wish.minutes)
  }
}

// `larger` is the same site with more windows, which may be anywhere in the list.
spec fn adds_windows(larger: Site, site: Site) -> Bool {
  identical(larger, Site { ..site, windows: larger.windows }) and every window in site.windows {
    any it in larger.windows { identical(it, window) }
  }
}

pub proof fn a_new_window_loses_no_sun(
  site: Site,
  larger: Site,
  floor: Floor,
  day: Day,
  minute: Minute,
) {
  require adds_windows(larger, site)
  claim if Apartment(site).light_at(floor, day, minute) == :sunny {
    Apartment(larger).light_at(floor, day, minute) == :sunny
  }
}

pub proof fn a_new_window_never_raises_the_floor(site: Site, larger: Site, wish: Wish) {
  require adds_windows(larger, site)
  claim if Advice(Apartment(site), wish) returns before
      and Advice(Apartment(larger), wish) returns after
      and before.lowest_floor is some(floor) {
    after.lowest_floor is some(lowest) and lowest <= floor
  }

  spec (smaller_home, larger_home) = (Apartment(site), Apartment(larger))
  prove every floor: Floor {
    every day: Day {
      sun_minutes(smaller_home, floor, day, wish.times())
        <= sun_minutes(larger_home, floor, day, wish.times())
    }
  } by {
    a_new_window_darkens_no_day(site, larger, floor, day, wish.times())
  }
}

proof fn a_new_window_darkens_no_day(
  site: Site,
  larger: Site,
  floor: Floor,
  day: Day,
  times: [Minute],
) {
  require adds_windows(larger, site)
  claim sun_minutes(Apartment(site), floor, day, times)
    <= sun_minutes(Apartment(larger), floor, day, times)

  prove every minute: Minute {
    if Apartment(site).light_at(floor, day, minute) == :sunny {
      Apartment(larger).light_at(floor, day, minute) == :sunny
    }
  } by {
    a_new_window_loses_no_sun(site, larger, floor, day, minute)
  }

  floors.more_sunny_minutes(Apartment(site), Apartment(larger), floor, day, times)
}

// A wish with one span is about that span's minutes, each once, and no other.
pub proof fn one_span_counts_its_own_minutes(wish: Wish) {
  require wish.second_hours is none
  claim wish.times() == range_list(wish.hours.from, wish.hours.to)

  one_span_up_to(wish, minutes_in_day)
}

proof fn one_span_up_to(wish: Wish, end: Int) {
  require wish.second_hours is none and 0 <= end <= minutes_in_day
  claim range_list(0, end).filter(it => wish.counts(it))
    == range_list(wish.hours.from, max(wish.hours.from, min(wish.hours.to, end)))

  if end > 0 { one_span_up_to(wish, end - 1) }
}

// A buyer is never promised sun at a time when they're out.
pub proof fn no_sun_counts_outside_the_spans(wish: Wish, second: Hours, minute: Minute) {
  require wish.second_hours == second
  claim wish.times().count(it => it == minute)
    == if [wish.hours, second].any(it => it.from <= minute < it.to) { 1 } else { 0 }
}

pub proof fn a_second_span_never_raises_the_floor(site: Site, wish: Wish, second: Hours) {
  require wish.second_hours is none

  spec longer = Wish { ..wish, second_hours: second }
  claim if Advice(Apartment(site), wish) returns before
      and Advice(Apartment(site), longer) returns after
      and before.lowest_floor is some(floor) {
    after.lowest_floor is some(lowest) and lowest <= floor
  }

  spec home = Apartment(site)
  prove every floor: Floor {
    every day: Day {
      sun_minutes(home, floor, day, wish.times()) <= sun_minutes(home, floor, day, longer.times())
    }
  } by {
    floors.more_times(home, floor, day, wish, longer)
  }
}

// The reasons for a dark day, and the warning that the sun can't fit, only use `times`.
pub proof fn the_spans_order_changes_nothing(site: Site, wish: Wish, second: Hours) {
  require wish.second_hours == second

  spec swapped = Wish { ..wish, hours: second, second_hours: wish.hours }
  claim wish.times() == swapped.times()
  claim wish.hours_in_order() == swapped.hours_in_order()
  claim if Advice(Apartment(site), wish) returns one
      and Advice(Apartment(site), swapped) returns other {
    one.agrees_with(other)
  }

  proof filter_same(range_list(0, minutes_in_day), it => wish.counts(it), it => swapped.counts(it))
  advice.follows_the_times(Apartment(site), wish, swapped)
}

// Below the roof of a neighbor that it's within, a window has no sun. Above it, that takes none.
pub proof fn a_window_within_a_neighbor(
  site: Site,
  window: Window,
  index: Int,
  floor: Floor,
  ray: Ray,
) {
  require 0 <= index < site.buildings.size
  require Block(site.buildings[index], window.place()).is_around_window

  spec light = Outlook(site, window).light(floor, ray)
  spec height = site.buildings[index].height
  claim if is_well_above(height - 0.001, floor, site.floor_height) { light != :sunny }
  claim if is_well_below(height, floor, site.floor_height) { light != :blocked(:building(index)) }
}

// The year's charts and totals count the same minutes as the advice does, on the chosen floor.
pub proof fn year_is_the_chosen_floors(site: Site, floor: Floor, wish: Wish) {
  require wish.is_all_day()

  spec home = Apartment(site)
  claim if Year(home, floor) returns year {
    every day: Day {
      year.days[day].sunny == sun_minutes(home, floor, day, wish.times())
    }
  }
}
