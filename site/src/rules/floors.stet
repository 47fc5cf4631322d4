// One day's sun on every floor at once.
import ./apartment { Apartment }
import ./calendar { Day, Minute, minutes_in_day }
import ./site { Floor }
import ./sun
import ./wish { Wish }

// The plain meaning of a floor's sun, counted a minute at a time.
pub spec fn sun_minutes(apartment: Apartment, floor: Floor, day: Day, times: [Minute]) -> Int {
  times.count(minute => is_sunny(apartment, floor, day, minute))
}

spec fn is_sunny(apartment: Apartment, floor: Floor, day: Day, minute: Int) -> Bool {
  0 <= minute < minutes_in_day and apartment.light_at(floor, day, minute) == :sunny
}

// Whether no neighbor takes any of the sun at these times.
pub spec fn is_clear(apartment: Apartment, floor: Floor, day: Day, times: [Minute]) -> Bool {
  every minute in times { not is_shaded(apartment, floor, day, minute) }
}

spec fn is_shaded(apartment: Apartment, floor: Floor, day: Day, minute: Int) -> Bool {
  0 <= minute < minutes_in_day and apartment.light_at(floor, day, minute) is :blocked(:building(_))
}

pub proof fn higher_is_never_darker(
  apartment: Apartment,
  lower: Floor,
  higher: Floor,
  day: Day,
  times: [Minute],
) {
  require lower <= higher
  claim sun_minutes(apartment, lower, day, times) <= sun_minutes(apartment, higher, day, times)
}

pub proof fn more_sunny_minutes(
  one: Apartment,
  other: Apartment,
  floor: Floor,
  day: Day,
  times: [Minute],
) {
  require every minute: Minute {
    if one.light_at(floor, day, minute) == :sunny { other.light_at(floor, day, minute) == :sunny }
  }

  claim sun_minutes(one, floor, day, times) <= sun_minutes(other, floor, day, times)
}

pub proof fn more_times(apartment: Apartment, floor: Floor, day: Day, wish: Wish, longer: Wish) {
  require every minute: Int {
    if wish.counts(minute) { longer.counts(minute) }
  }

  claim sun_minutes(apartment, floor, day, wish.times())
    <= sun_minutes(apartment, floor, day, longer.times())

  count_through_the_day(apartment, floor, day, wish, minutes_in_day)
  count_through_the_day(apartment, floor, day, longer, minutes_in_day)
}

// Counting the sun among a wish's times is the same as counting it through the whole day.
proof fn count_through_the_day(apartment: Apartment, floor: Floor, day: Day, wish: Wish, end: Int) {
  require 0 <= end <= minutes_in_day
  claim range_list(0, end)
      .filter(it => wish.counts(it))
      .count(it => is_sunny(apartment, floor, day, it))
    == range_list(0, end).count(it => wish.counts(it) and is_sunny(apartment, floor, day, it))

  if end > 0 { count_through_the_day(apartment, floor, day, wish, end - 1) }
}

// `minutes` is indexed by floor. From `clear_floor` up, no neighbor takes any sun from a floor that
// has an overhang. A top floor that has none sees more of the sky, and may have to be higher to be
// clear, so `clear_top_floor` is how high the top one has to be.
pub data SunByFloor { day: Day, minutes: List<Int>, clear_floor: Int, clear_top_floor: Int }

pub spec fn SunByFloor.tells_clear_floors(self, apartment: Apartment, times: [Minute]) -> Bool {
  1 <= @clear_floor <= @clear_top_floor and every floor: Floor {
    (if apartment.has_overhang(floor) {
      (@clear_floor <= floor) == is_clear(apartment, floor, @day, times)
    })
      and (if floor >= apartment.floors {
        (@clear_top_floor <= floor) == is_clear(apartment, floor, @day, times)
      })
  }
}

pub fn SunByFloor.new(apartment: Apartment, day: Day, times: [Minute]) -> SunByFloor {
  claim result.day == day and result.minutes.size == apartment.floors + 1
  claim every floor in 1..=apartment.floors {
    result.minutes[floor] == sun_minutes(apartment, floor, day, times)
  }

  claim result.tells_clear_floors(apartment, times)

  // `found` has the lowest sunny floor at each minute that has one.
  track = sun.track(apartment.latitude, day)
  var found = List<Int>(), clear_floor = 1, clear_top_floor = 1
  for at, minute in times {
    invariant every floor: Floor {
      found.count(lowest => lowest <= floor)
        == times[..at].count(it => is_sunny(apartment, floor, day, it))
    }

    invariant every floor: Floor {
      if apartment.has_overhang(floor) {
        (clear_floor <= floor)
          == every it in times[..at] { not is_shaded(apartment, floor, day, it) }
      }
    }

    invariant every floor: Floor {
      if floor >= apartment.floors {
        (clear_top_floor <= floor)
          == every it in times[..at] { not is_shaded(apartment, floor, day, it) }
      }
    }

    ray = track.ray(minute)
    lowest = apartment.lowest_sunny_floor(ray) else continue
    found.push(lowest)
    clear_top_floor = max(clear_top_floor, lowest)
    if not apartment.is_under_balconies(ray) { clear_floor = max(clear_floor, lowest) }
  }

  SunByFloor { day, minutes: count_up_to(found, apartment.floors), clear_floor, clear_top_floor }
}

// For each number up to `top`, how many of the values are no greater than it.
fn count_up_to(values: [Int], top: Floor) -> List<Int> {
  require values.all(value => value >= 1)
  claim result.size == top + 1
  claim every n in 0..=top { result[n] == values.count(value => value <= n) }

  var equal = List.filled(top + 1, 0)
  for at, value in values {
    invariant every n in 0..=top { equal[..n + 1].sum() == values[..at].count(it => it <= n) }

    if value <= top { equal[value] += 1 }
  }

  var totals = List<Int>(), total = 0
  for n, count in equal {
    invariant total == equal[..n].sum() and totals.size == n

    total += count
    totals.push(total)
  }

  totals
}
