// The brief's rules from end to end, in terms of what was entered. Nothing here runs.
import ./advice { Advice }
import ./block { Block }
import ./calendar { Day, Minute }
import ./compass { toward }
import ./floors { sun_minutes }
import ./outlook { Outlook, is_well_above, is_well_below }
import ./site { Floor, Site }
import ./sun
import ./wish { Wish, all_day }
import ./year { Year }

// A buyer is never promised sun that's down, behind the wall, or behind any entered neighbor.
pub proof fn sun_is_really_in_sight(site: Site, floor: Floor, day: Day, minute: Minute) {
  require Outlook(site, site.windows[0]).light_at(floor, day, minute) == :sunny

  spec ray = sun.track(site.latitude, day).ray(minute)
  claim ray.up > 0.0 and ray.level.along(toward(F64(site.windows[0].facing))) > 0.0
  claim every building in site.buildings {
    if Block(building, site.windows[0].place()).shadow_top(ray) is some(top) {
      not is_well_above(top, floor, site.floor_height)
    }
  }
}

// The switch gives the top floor open sky, and changes nothing on any other.
pub proof fn only_the_top_floor_can_be_open(site: Site, floor: Floor, day: Day, minute: Minute) {
  spec covered = Site { ..site, has_top_overhang: true }
  spec light = Outlook(site, site.windows[0]).light_at(floor, day, minute)
  claim if floor < site.floors {
    light == Outlook(covered, site.windows[0]).light_at(floor, day, minute)
  }

  claim if floor == site.floors and not site.has_top_overhang { light != :blocked(:balcony) }
}

// A neighbor that's named is the one at that place in the list, and its shadow reaches the window.
pub proof fn blame_is_deserved(site: Site, floor: Floor, day: Day, minute: Minute) {
  spec ray = sun.track(site.latitude, day).ray(minute)
  claim if Outlook(site, site.windows[0]).light_at(floor, day, minute) is :blocked(:building(i)) {
    0 <= i < site.buildings.size
      and Block(site.buildings[i], site.windows[0].place()).shadow_top(ray) is some(top)
      and not is_well_below(top, floor, site.floor_height)
  }
}

// Nobody is sent up a floor on account of a neighbor whose roof is already below their window.
pub proof fn a_lower_neighbor_takes_no_sun(site: Site, floor: Floor, day: Day, minute: Minute) {
  claim if Outlook(site, site.windows[0]).light_at(floor, day, minute) is :blocked(:building(i)) {
    0 <= i < site.buildings.size
      and not is_well_below(site.buildings[i].height, floor, site.floor_height)
  }
}

// A buyer who takes the recommended floor, or one above it, has their sun on every day.
pub proof fn advice_holds_all_season(site: Site, wish: Wish, floor: Floor, day: Day) {
  require floor <= site.floors and wish.covers(site.latitude, day)
  claim if Advice(Outlook(site, site.windows[0]), wish) returns advice
      and advice.lowest_floor is some(lowest) {
    lowest <= site.floors
      and (floor < lowest
        or sun_minutes(Outlook(site, site.windows[0]), floor, day, wish.hours) >= wish.minutes)
  }
}

// The year's charts and totals count the same minutes as the advice does, on the chosen floor.
pub proof fn year_is_the_chosen_floors(site: Site, floor: Floor) {
  spec outlook = Outlook(site, site.windows[0])
  claim if Year(outlook, floor) returns year {
    every day: Day {
      year.days[day].sunny == sun_minutes(outlook, floor, day, all_day)
    }
  }
}
