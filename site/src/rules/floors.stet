// One day's sun on every floor at once.
import ./calendar { Day, minutes_in_day }
import ./outlook { Outlook }
import ./site { Floor }
import ./sun
import ./wish { Hours }

// The plain meaning of a floor's sun, counted a minute at a time.
pub spec fn sun_minutes(outlook: Outlook, floor: Floor, day: Day, hours: Hours) -> Int {
  range_list(hours.from, hours.to).count(minute => is_sunny(outlook, floor, day, minute))
}

spec fn is_sunny(outlook: Outlook, floor: Floor, day: Day, minute: Int) -> Bool {
  0 <= minute < minutes_in_day and outlook.light_at(floor, day, minute) == :sunny
}

// Whether no neighbor takes any of the sun in these hours.
pub spec fn is_clear(outlook: Outlook, floor: Floor, day: Day, hours: Hours) -> Bool {
  every minute in hours.from..hours.to { not is_shaded(outlook, floor, day, minute) }
}

spec fn is_shaded(outlook: Outlook, floor: Floor, day: Day, minute: Int) -> Bool {
  0 <= minute < minutes_in_day and outlook.light_at(floor, day, minute) is :blocked(:building(_))
}

pub proof fn higher_is_never_darker(
  outlook: Outlook,
  lower: Floor,
  higher: Floor,
  day: Day,
  hours: Hours,
) {
  require lower <= higher
  claim sun_minutes(outlook, lower, day, hours) <= sun_minutes(outlook, higher, day, hours)
}

// `minutes` is indexed by floor. From `clear_floor` up, no neighbor takes any of the sun.
pub data SunByFloor { day: Day, minutes: List<Int>, clear_floor: Int }

pub fn SunByFloor.new(outlook: Outlook, day: Day, hours: Hours) -> SunByFloor {
  claim result.day == day and result.minutes.size == outlook.floors + 1
  claim every floor in 1..=outlook.floors {
    result.minutes[floor] == sun_minutes(outlook, floor, day, hours)
  }

  claim every floor: Floor {
    (result.clear_floor <= floor) == is_clear(outlook, floor, day, hours)
  }

  lowest = lowest_sunny_floors(outlook, day, hours)
  SunByFloor { day, minutes: count_up_to(lowest, outlook.floors), clear_floor: lowest.max() else 1 }
}

// The lowest sunny floor at each minute that has one.
fn lowest_sunny_floors(outlook: Outlook, day: Day, hours: Hours) -> List<Int> {
  claim every lowest in result { lowest >= 1 }
  claim every floor: Floor {
    result.count(lowest => lowest <= floor) == sun_minutes(outlook, floor, day, hours)
  }

  claim every floor: Floor {
    result.all(lowest => lowest <= floor) == is_clear(outlook, floor, day, hours)
  }

  track = sun.track(outlook.latitude, day)
  var found = List<Int>()
  for minute in hours.from..hours.to {
    invariant every floor: Floor {
      found.all(lowest => lowest <= floor)
        == every it in hours.from..minute { not is_shaded(outlook, floor, day, it) }
    }

    if outlook.lowest_sunny_floor(track.ray(minute)) is some(lowest) { found.push(lowest) }
  }

  found
}

// For each number up to `top`, how many of the values are no greater than it.
fn count_up_to(values: [Int], top: Floor) -> List<Int> {
  require values.all(value => value >= 1)
  claim result.size == top + 1
  claim every n in 0..=top { result[n] == values.count(value => value <= n) }

  var equal = List.filled(top + 1, 0)
  for at, value in values {
    invariant every n in 0..=top { equal[..n + 1].sum() == values[..at].count(it => it <= n) }

    if value <= top { equal[value] += 1 }
  }

  var totals = List<Int>(), total = 0
  for n, count in equal {
    invariant total == equal[..n].sum() and totals.size == n

    total += count
    totals.push(total)
  }

  totals
}
