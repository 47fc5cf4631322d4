// One day in one apartment, as periods of sun and shade, and as totals.
import ./apartment { Apartment }
import ./calendar { Day, minutes_in_day }
import ./outlook { Light, Obstacle }
import ./site { Floor }
import ./sun

// The minutes from `from`, up to but not including `to`.
pub data Period { from: Int, to: Int, light: Light }

pub fn Period.length(self) -> Int { @to - @from }

// The totals are in minutes.
pub type Daylight {
  pub readonly periods: List<Period>,
  pub readonly total: Int,
  pub readonly sunny: Int,
  pub readonly blocked: Map<Obstacle, Int>,
}
  // The sunny minutes and those of each obstacle add up to the daylight.
  claim @sunny == minutes_of(@periods, :sunny)
  claim @sunny >= 0 and @sunny + @blocked.values().sum() == @total

  // An obstacle is only listed if it takes some sun.
  claim every _, minutes in @blocked { minutes > 0 }

  // The periods are in order, and no stretch of the same light is listed as two.
  claim are_in_order(@periods)

spec fn are_in_order(periods: [Period]) -> Bool {
  every i in 1..periods.size {
    periods[i - 1].to == periods[i].from and periods[i - 1].light != periods[i].light
  }
}

pub fn Daylight.new(apartment: Apartment, floor: Floor, day: Day) -> Daylight {
  spec lights = lights_through(apartment, floor, day)

  // Each minute is in one period, which says what the light is then.
  claim every minute in 0..minutes_in_day {
    result.periods.count(period => period.from <= minute < period.to) == 1
  }

  claim every period in result.periods {
    0 <= period.from < period.to <= minutes_in_day
      and every minute in period.from..period.to { lights[minute] == period.light }
  }

  // Each daylight minute is counted once, as sunny or against the obstacle that blocks it.
  claim result.total == minutes_in_day - lights.count(light => light == :night)
  claim result.sunny == lights.count(light => light == :sunny)
  claim every obstacle: Obstacle {
    (result.blocked.get(obstacle) else 0) == lights.count(light => light == :blocked(obstacle))
  }

  add_up(runs(lights_through(apartment, floor, day)))
}

pub fn Daylight.sunny_periods(self) -> List<Period> {
  claim every period: Period {
    result.has(period) == (@periods.has(period) and period.light == :sunny)
  }

  claim result.sum(period => period.to - period.from) == @sunny

  @periods.filter(period => period.light == :sunny)
}

// The first minute of daylight, and the minute after the last. A polar night has neither.
pub fn Daylight.sunrise_and_sunset(self) -> (Int, Int)? {
  first = try @periods.first_where(period => period.light != :night)
  last = try @periods.last_where(period => period.light != :night)
  (first.from, last.to)
}

fn lights_through(apartment: Apartment, floor: Floor, day: Day) -> List<Light> {
  claim result.size == minutes_in_day
  claim every minute in 0..minutes_in_day {
    result[minute] == apartment.light_at(floor, day, minute)
  }

  track = sun.track(apartment.latitude, day)
  List.filled_by(minutes_in_day, minute => apartment.light(floor, track.ray(minute)))
}

spec fn minutes_of(periods: [Period], light: Light) -> Int {
  periods.sum(period => if period.light == light { period.to - period.from } else { 0 })
}

// Joins neighboring minutes that have the same light.
fn runs(lights: [Light]) -> List<Period> {
  claim every minute in 0..lights.size {
    result.count(period => period.from <= minute < period.to) == 1
  }

  claim every period in result {
    0 <= period.from < period.to <= lights.size
      and every minute in period.from..period.to { lights[minute] == period.light }
  }

  claim every light: Light { minutes_of(result, light) == lights.count(it => it == light) }
  claim result.sum(period => period.to - period.from) == lights.size
  claim are_in_order(result)

  var periods = List<Period>(), from = 0
  for at, light in lights {
    invariant 0 <= from <= at and (at < lights.size or from == at)
    invariant every minute in from..at { lights[minute] == lights[at] }
    invariant every minute in 0..lights.size {
      periods.count(period => period.from <= minute < period.to)
        == (if minute < from { 1 } else { 0 })
    }

    invariant every other: Light {
      minutes_of(periods, other) + (if from < at and lights[at] == other { at - from } else { 0 })
        == lights[..at].count(it => it == other)
    }

    invariant periods.sum(period => period.to - period.from) == from
    invariant if periods.last() is some(last) {
      last.to == from and (at == lights.size or last.light != lights[at])
    }

    if at + 1 == lights.size or lights[at + 1] != light {
      periods.push(Period { from, to: at + 1, light })
      from = at + 1
    }
  }

  periods
}

fn add_up(periods: List<Period>) -> Daylight {
  proved require every period in periods { period.from < period.to }
  proved require are_in_order(periods)
  claim result.periods == periods
  claim result.total == periods.sum(period => period.to - period.from) - minutes_of(periods, :night)
  claim every obstacle: Obstacle {
    (result.blocked.get(obstacle) else 0) == minutes_of(periods, :blocked(obstacle))
  }

  var total = 0, sunny = 0, blocked = Map<Obstacle, Int>()
  for at, period in periods {
    invariant every obstacle: Obstacle {
      (blocked.get(obstacle) else 0) == minutes_of(periods[..at], :blocked(obstacle))
    }

    invariant sunny + blocked.values().sum() == total

    match period.light {
      :night => continue
      :sunny => sunny += period.length()
      :blocked(obstacle) => blocked.get_or_insert(obstacle, 0) += period.length()
    }

    total += period.length()
  }

  Daylight { periods, total, sunny, blocked }
}
