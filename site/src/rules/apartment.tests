import ./advice { Advice }
import ./daylight { Daylight }
import ./samples { kitchen, midwinter, study_window, with_window }
import ./study { example }

test "two windows' sun is counted once, so it's less than their sum" {
  apartment = Apartment(with_window(example.site, kitchen))
  parts = [apartment.only(0), apartment.only(1), apartment]
  expect parts.map(it => Daylight(it, 12, midwinter).sunny) == [151, 144, 184]
  expect parts.map(it => Advice(it, example.wish).lowest_floor else 0) == [16, 29, 15]
}

test "a minute that two windows lose to different neighbors goes to the first window's" {
  apartment = Apartment(with_window(example.site, study_window))
  for minute in 11 * 60 + 26..12 * 60 + 5 {
    expect apartment.only(1).light_at(12, midwinter, minute) == :blocked(:building(1))
    expect apartment.light_at(12, midwinter, minute) == :blocked(:building(0))
  }
}
