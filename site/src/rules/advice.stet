// Which floors meet the buyer's wish, and the lowest of them.
import ./apartment { Apartment }
import ./calendar { Day, days_in_year }
import ./floors { SunByFloor, is_clear, sun_minutes }
import ./site { Floor }
import ./wish { Wish }

// How one floor fares. `least` is the minutes of sun on its darkest day of the season.
pub data Rating { floor: Floor, least: Int, darkest_day: Day, days_short: Int }

// `ratings` begins with floor 1. `clear_floor` is the lowest where no neighbor takes any of the
// wished-for sun, though the building may not be that tall. Those above it are clear too, except
// perhaps a top floor that has no overhang.
pub data Advice {
  ratings: List<Rating>,
  lowest_floor: Floor?,
  clear_floor: Int,
  is_top_clear: Bool,
}

spec fn meets(apartment: Apartment, floor: Floor, wish: Wish) -> Bool {
  every day: Day {
    if wish.covers(apartment.latitude, day) {
      sun_minutes(apartment, floor, day, wish.times()) >= wish.minutes
    }
  }
}

// The plain meaning of "falls short on 65 days", counted through the whole year.
spec fn days_short(apartment: Apartment, floor: Floor, wish: Wish) -> Int {
  range_list(0, days_in_year).count(day => falls_short(apartment, floor, wish, day))
}

spec fn falls_short(apartment: Apartment, floor: Floor, wish: Wish, day: Int) -> Bool {
  0 <= day < days_in_year
    and wish.covers(apartment.latitude, day)
    and sun_minutes(apartment, floor, day, wish.times()) < wish.minutes
}

spec fn clears(apartment: Apartment, floor: Floor, wish: Wish) -> Bool {
  every day: Day {
    if wish.covers(apartment.latitude, day) { is_clear(apartment, floor, day, wish.times()) }
  }
}

pub fn Advice.new(apartment: Apartment, wish: Wish) -> Advice {
  // A floor is recommended only if it exists, and meets the wish on every day of the season.
  claim if result.lowest_floor is some(lowest) {
    lowest <= apartment.floors and meets(apartment, lowest, wish)
  }

  // Nobody is sent higher than they need to go, or turned away when a floor would do, and nobody
  // who buys above the recommended floor is let down.
  claim every floor in 1..=apartment.floors {
    meets(apartment, floor, wish) == (result.lowest_floor is some(lowest) and lowest <= floor)
  }

  // A floor is said to clear the neighbors just when they take none of its sun all season.
  claim result.clear_floor >= 1
  claim result.is_top_clear == clears(apartment, apartment.floors, wish)
  claim every floor: Floor {
    if apartment.has_overhang(floor) or result.clear_floor >= apartment.floors {
      (result.clear_floor <= floor) == clears(apartment, floor, wish)
    }
  }

  claim result.ratings.size == apartment.floors
  claim every i, rating in result.ratings {
    rating.floor == i + 1 and has_right_outcome_and_darkest_day(rating, apartment, wish)
  }

  // Each day of the season on which a floor falls short is counted, and only once.
  claim every rating in result.ratings {
    rating.days_short == days_short(apartment, rating.floor, wish)
  }

  // The top floor's darkest day is the most that any floor gets every day.
  claim every rating in result.ratings {
    rating.least <= result.ratings[apartment.floors - 1].least
  }

  season = survey(apartment, wish)
  var ratings = List<Rating>(), lowest_floor: Floor? = none
  for floor in 1..=apartment.floors {
    // The answer is already right for the floors below this one.
    invariant every below in 1..floor {
      meets(apartment, below, wish) == (lowest_floor is some(lowest) and lowest <= below)
    }

    rating = rate(season, floor, wish.minutes)
    prove has_right_outcome_and_darkest_day(rating, apartment, wish)
    prove rating.days_short == days_short(apartment, floor, wish) by {
      prove rating.days_short
        == season.map(it => it.day).count(day => falls_short(apartment, floor, wish, day))
      short_days_are_in_the_season(apartment, floor, wish, days_in_year)
    }

    if lowest_floor is some(lowest) {
      proof higher_floors_meet_it(apartment, wish, lowest, floor)
    }

    if lowest_floor is none and rating.days_short == 0 { lowest_floor = floor }
    ratings.push(rating)
  }

  spec top = ratings[apartment.floors - 1]
  prove every rating in ratings { rating.least <= top.least } by {
    floors.higher_is_never_darker(apartment, rating.floor, top.floor, top.darkest_day, wish.times())
  }

  clear_floor = season.map(it => it.clear_floor).max() else 1
  clear_top_floor = season.map(it => it.clear_top_floor).max() else 1

  // A floor is clear all season just when it is on each day.
  prove every floor: Floor {
    clears(apartment, floor, wish)
      == every it in season { is_clear(apartment, floor, it.day, wish.times()) }
  }

  prove every floor: Floor {
    if apartment.has_overhang(floor) { (clear_floor <= floor) == clears(apartment, floor, wish) }
  }

  prove every floor: Floor {
    if floor >= apartment.floors { (clear_top_floor <= floor) == clears(apartment, floor, wish) }
  }

  Advice {
    ratings,
    lowest_floor,
    clear_floor: if clear_floor < apartment.floors { clear_floor } else { clear_top_floor },
    is_top_clear: clear_top_floor <= apartment.floors,
  }
}

// Two pieces of advice say the same. How far above the roof `clear_floor` is, is never shown.
pub spec fn Advice.agrees_with(self, other: Advice) -> Bool {
  @ratings == other.ratings
    and @lowest_floor == other.lowest_floor
    and @is_top_clear == other.is_top_clear
    and min(@clear_floor, @ratings.size + 1) == min(other.clear_floor, @ratings.size + 1)
}

// The spans of hours only matter for the minutes that they count.
pub proof fn follows_the_times(apartment: Apartment, wish: Wish, other: Wish) {
  require other == Wish { ..wish, hours: other.hours, second_hours: other.second_hours }
  require identical(wish.times(), other.times())
  claim if Advice(apartment, wish) returns one and Advice(apartment, other) returns two {
    one.agrees_with(two)
  }

  prove every floor: Floor {
    meets(apartment, floor, wish) == meets(apartment, floor, other)
  }

  prove every floor: Floor {
    clears(apartment, floor, wish) == clears(apartment, floor, other)
  }

  prove every floor: Floor {
    days_short(apartment, floor, wish) == days_short(apartment, floor, other)
  }

  if Advice(apartment, wish) returns one and Advice(apartment, other) returns two {
    prove one.lowest_floor == two.lowest_floor
    prove one.ratings == two.ratings
  }
}

// A rating has no days short just when its floor meets the wish. Its darkest day is in the season,
// has the sun that it says, and no day has less. Of equally dark days, it's the year's first.
spec fn has_right_outcome_and_darkest_day(
  rating: Rating,
  apartment: Apartment,
  wish: Wish,
) -> Bool {
  (rating.days_short == 0) == meets(apartment, rating.floor, wish)
    and wish.covers(apartment.latitude, rating.darkest_day)
    and rating.least == sun_minutes(apartment, rating.floor, rating.darkest_day, wish.times())
    and every day: Day {
      if wish.covers(apartment.latitude, day) {
        sun = sun_minutes(apartment, rating.floor, day, wish.times())
        if day < rating.darkest_day { rating.least < sun } else { rating.least <= sun }
      }
    }
}

// The search can stop at the first floor that will do, since going up never loses a minute of sun.
proof fn higher_floors_meet_it(apartment: Apartment, wish: Wish, lower: Floor, higher: Floor) {
  require lower <= higher and meets(apartment, lower, wish)
  claim meets(apartment, higher, wish)

  prove every day: Day {
    sun_minutes(apartment, lower, day, wish.times())
      <= sun_minutes(apartment, higher, day, wish.times())
  } by {
    // Each day by itself is no darker on the higher floor.
    floors.higher_is_never_darker(apartment, lower, higher, day, wish.times())
  }
}

fn survey(apartment: Apartment, wish: Wish) -> List<SunByFloor> {
  claim every day: Day {
    wish.covers(apartment.latitude, day) == result.any(it => it.day == day)
  }

  claim every it in result {
    it.minutes.size == apartment.floors + 1 and every floor in 1..=apartment.floors {
      it.minutes[floor] == sun_minutes(apartment, floor, it.day, wish.times())
    }
  }

  claim every it in result { it.tells_clear_floors(apartment, wish.times()) }
  claim result.map(it => it.day) == wish.date_range(apartment.latitude).days()
  claim are_in_order(result)

  times = wish.times()
  wish.date_range(apartment.latitude).days().map(day => SunByFloor(apartment, day, times))
}

// Counting a floor's short days among the season's is the same as counting them in the whole year.
proof fn short_days_are_in_the_season(apartment: Apartment, floor: Floor, wish: Wish, end: Int) {
  require 0 <= end <= days_in_year

  spec dates = wish.date_range(apartment.latitude)
  claim range_list(0, end)
      .filter(day => dates.has(day))
      .count(day => falls_short(apartment, floor, wish, day))
    == range_list(0, end).count(day => falls_short(apartment, floor, wish, day))

  if end > 0 {
    short_days_are_in_the_season(apartment, floor, wish, end - 1)
  }
}

spec fn are_in_order(season: [SunByFloor]) -> Bool {
  every later in 0..season.size {
    every earlier in 0..later { season[earlier].day < season[later].day }
  }
}

fn rate(season: [SunByFloor], floor: Floor, wished: Int) -> Rating {
  require season.all(it => floor < it.minutes.size)
  proved require are_in_order(season)
  claim result.floor == floor
  claim season.any(it => it.day == result.darkest_day and it.minutes[floor] == result.least)
  claim season.all(it => result.least <= it.minutes[floor])
  claim season.all(it => it.day >= result.darkest_day or result.least < it.minutes[floor])
  claim result.days_short == season.count(it => it.minutes[floor] < wished)
  claim (result.days_short == 0) == (result.least >= wished)

  darkest = season.min_by(it => it.minutes[floor]) else panic("a season has at least one day")
  Rating {
    floor,
    least: darkest.minutes[floor],
    darkest_day: darkest.day,
    days_short: season.count(it => it.minutes[floor] < wished),
  }
}
