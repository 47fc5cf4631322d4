// The brief's rules from end to end, in terms of what was entered. Nothing here runs.
import ./advice { Advice }
import ./apartment { Apartment }
import ./block { Block }
import ./calendar { Day, Minute }
import ./compass { toward }
import ./floors { sun_minutes }
import ./outlook { is_well_above, is_well_below }
import ./site { Floor, Site, Window }
import ./sun { Ray }
import ./wish { Wish, all_day }
import ./year { Year }

// A buyer is never promised sun unless one window has it both in front of its own wall and clear of
// every entered neighbor.
pub proof fn sun_is_really_in_sight(site: Site, floor: Floor, day: Day, minute: Minute) {
  require Apartment(site).light_at(floor, day, minute) == :sunny

  spec ray = sun.track(site.latitude, day).ray(minute)
  claim ray.up > 0.0 and any window in site.windows { is_in_sight(site, window, floor, ray) }
}

spec fn is_in_sight(site: Site, window: Window, floor: Floor, ray: Ray) -> Bool {
  ray.level.along(toward(F64(window.facing))) > 0.0 and every building in site.buildings {
    if Block(building, window.place()).shadow_top(ray) is some(top) {
      not is_well_above(top, floor, site.floor_height)
    }
  }
}

// The switch gives the top floor open sky, and changes nothing on any other.
pub proof fn only_the_top_floor_can_be_open(site: Site, floor: Floor, day: Day, minute: Minute) {
  spec covered = Site { ..site, has_top_overhang: true }
  spec light = Apartment(site).light_at(floor, day, minute)
  claim if floor < site.floors { light == Apartment(covered).light_at(floor, day, minute) }
  claim if floor == site.floors and not site.has_top_overhang { light != :blocked(:balcony) }
}

// A neighbor that's named is the one at that place in the list, and its shadow reaches a window.
pub proof fn blame_is_deserved(site: Site, floor: Floor, day: Day, minute: Minute) {
  spec ray = sun.track(site.latitude, day).ray(minute)
  claim if Apartment(site).light_at(floor, day, minute) is :blocked(:building(i)) {
    0 <= i < site.buildings.size and any window in site.windows {
      Block(site.buildings[i], window.place()).shadow_top(ray) is some(top)
        and not is_well_below(top, floor, site.floor_height)
    }
  }
}

// Nobody is sent up a floor on account of a neighbor whose roof is already below their windows.
pub proof fn a_lower_neighbor_takes_no_sun(site: Site, floor: Floor, day: Day, minute: Minute) {
  claim if Apartment(site).light_at(floor, day, minute) is :blocked(:building(i)) {
    0 <= i < site.buildings.size
      and not is_well_below(site.buildings[i].height, floor, site.floor_height)
  }
}

// A buyer who takes the recommended floor, or one above it, has their sun on every day.
pub proof fn advice_holds_all_season(site: Site, wish: Wish, floor: Floor, day: Day) {
  require floor <= site.floors and wish.covers(site.latitude, day)
  claim if Advice(Apartment(site), wish) returns advice and advice.lowest_floor is some(lowest) {
    lowest <= site.floors
      and (floor < lowest or sun_minutes(Apartment(site), floor, day, wish.hours) >= wish.minutes)
  }
}

// The year's charts and totals count the same minutes as the advice does, on the chosen floor.
pub proof fn year_is_the_chosen_floors(site: Site, floor: Floor) {
  spec apartment = Apartment(site)
  claim if Year(apartment, floor) returns year {
    every day: Day {
      year.days[day].sunny == sun_minutes(apartment, floor, day, all_day)
    }
  }
}
