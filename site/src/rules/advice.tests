import ./calendar { DateRange, Month }
import ./model { corner_site, crowded_site, with_open_top }
import ./samples { midwinter, open_site, shaded_site, spire_site }
import ./site { Site }
import ./wish { Amount, Hours, all_day }

const shortest_day = DateRange { first: midwinter, last: midwinter }

fn winter(minutes: Amount) -> Wish {
  Wish { minutes, hours: all_day, season: :winter, dates: shortest_day }
}

test "exactly the wished-for sun is enough, and a minute less isn't" {
  // At midwinter the day is 456 minutes long, and the tower takes 96 of them from the low floors.
  apartment = Apartment(shaded_site)
  expect Advice(apartment, winter(360)).lowest_floor == 1
  expect Advice(apartment, winter(361)).lowest_floor == 17
  expect Advice(apartment, winter(456)).lowest_floor == 17
  expect Advice(apartment, winter(457)).lowest_floor is none
}

test "a floor that the building doesn't have isn't recommended" {
  advice = Advice(Apartment(Site { ..shaded_site, floors: 16 }), winter(400))
  expect advice.lowest_floor is none and advice.clear_floor == 17
  expect Advice(Apartment(Site { ..shaded_site, floors: 17 }), winter(400)).lowest_floor == 17
}

test "only sun in the chosen hours counts" {
  lunch = Wish { ..winter(60), hours: Hours { from: 11 * 60 + 30, to: 12 * 60 + 30 } }
  expect Advice(Apartment(shaded_site), lunch).lowest_floor == 17
  expect Advice(Apartment(open_site), lunch).lowest_floor == 1
  expect Advice(Apartment(open_site), Wish { ..lunch, minutes: 61 }).lowest_floor is none
}

test "two spans' sun is added up, and a minute that's in both counts once" {
  (second, most) = each(
    (Hours { from: 840, to: 870 }, 90),    // Apart.
    (Hours { from: 660, to: 690 }, 90),    // Touching.
    (Hours { from: 630, to: 690 }, 90),    // Overlapping.
    (Hours { from: 630, to: 660 }, 60),    // Within the first.
    (Hours { from: 600, to: 660 }, 60),    // The same.
    (Hours { from: 1380, to: 1440 }, 60),  // After dark.
  )
  first = Hours { from: 600, to: 660 }
  (hours, second_hours) = each((first, second), (second, first))
  wish = Wish { ..winter(most), hours, second_hours }
  expect Advice(Apartment(open_site), wish).lowest_floor == 1
  expect Advice(Apartment(open_site), Wish { ..wish, minutes: most + 1 }).lowest_floor is none
}

test "a neighbor that only takes sun between the spans is cleared by every floor" {
  (hours, second_hours) = (Hours { from: 0, to: 660 }, Hours { from: 780, to: 1440 })
  advice = Advice(Apartment(shaded_site), Wish { ..winter(60), hours, second_hours })
  expect advice.clear_floor == 1 and advice.ratings[0].least == 456 - 120
}

test "one dark day at either end of the season rules a floor out" {
  // At 70° north, the sun stays down while it's more than 20° south of the equator.
  apartment = Apartment(Site { ..open_site, latitude: 70.0 })
  (last_light, first_light) = (Month.november.day(20), Month.january.day(21))
  wish = Wish {
    ..winter(1),
    season: :dates,
    dates: DateRange { first: first_light, last: last_light },
  }

  expect Advice(apartment, wish).lowest_floor == 1

  dates = each(
    DateRange { ..wish.dates, first: first_light - 1 },
    DateRange { ..wish.dates, last: last_light + 1 },
  )
  advice = Advice(apartment, Wish { ..wish, dates })
  expect advice.lowest_floor is none and advice.ratings[0].days_short == 1
}

test "an open top floor can lose sun to a tower that the overhangs hide from lower floors" {
  summer = Wish { ..winter(240), season: :summer }
  covered = Advice(Apartment(spire_site), summer)
  expect covered.lowest_floor is none and covered.clear_floor == 1 and covered.is_top_clear

  open = Advice(Apartment(with_open_top(spire_site)), summer)
  expect open.lowest_floor == 10 and open.clear_floor == 1 and not open.is_top_clear

  // A bungalow has no lower floor to be clear.
  bungalow = Advice(Apartment(with_open_top(Site { ..spire_site, floors: 1 })), summer)
  expect bungalow.clear_floor > 1 and not bungalow.is_top_clear
}

test "each rating agrees with counting that floor's minutes" (
  seed: u32,
  first: Day,
  hours: Hours,
  second_hours: Hours?,
  minutes: Amount,
) {
  site = each(crowded_site(seed), corner_site(seed))
  apartment = Apartment(each(site, with_open_top(site)))
  dates = DateRange { first, last: (first + 2) % 366 }
  advice = Advice(apartment, Wish { minutes, hours, second_hours, season: :dates, dates })
  times = Set.of([hours, second_hours else hours].flat_map(it => {
    List.filled_by(it.to - it.from, i => it.from + i)
  }))

  for rating in advice.ratings {
    days = dates.days().map(day => {
      times.map(minute => apartment.light_at(rating.floor, day, minute))
    })

    sun = days.map(lights => lights.count(light => light == :sunny))
    expect rating.least == sun.min()
    expect rating.darkest_day == dates.days()[sun.find(rating.least) else panic("it's there")]
    expect rating.days_short == sun.count(it => it < minutes)

    is_shaded = days.any(lights => lights.any(light => light is :blocked(:building(_))))
    if rating.floor == apartment.floors { expect is_shaded != advice.is_top_clear }
    if apartment.has_overhang(rating.floor) or advice.clear_floor >= apartment.floors {
      expect is_shaded == (rating.floor < advice.clear_floor)
    }
  }
}
