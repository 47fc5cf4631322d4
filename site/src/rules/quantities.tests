import ./samples { kitchen, with_window }
import ./study { example }

const two_windows = Study { ..example, site: with_window(example.site, kitchen), floor: 1 }

// Every number of a study, with the quantity and the position that it's read by.
fn numbers(study: Study) -> List<(Quantity, Int, F64?)> {
  Quantity.all.flat_map(quantity => {
    count = match quantity.kind {
      none => 1
      some(:window) => study.site.windows.size
      some(:neighbor) => study.site.buildings.size
    }

    List.filled_by(count, index => (quantity, index, quantity.number_in(study, index)))
  })
}

test "a number that's set is read back, right up to its limits, and no other changes" {
  quantity = each(Quantity.all)
  (limits, index) = (quantity.limits(two_windows.site), if quantity.kind is none { 0 } else { 1 })
  number = each(limits.low, 7.0, limits.high)
  var study = two_windows
  quantity.set_in(edit study, index, number)

  kept = if number == 360.0 { 0.0 } else { number }
  expect numbers(study).all(it => it.2 is not none)
  expect numbers(study) == numbers(two_windows)
    .map(it => if it.0 == quantity and it.1 == index { (it.0, it.1, some(kept)) } else { it })
}

test "a slider only gives numbers that are within the limits" {
  quantity = each(Quantity.all)
  (limits, travel) = (quantity.limits(example.site), quantity.travel(example.site))
  expect [travel.low, travel.low + travel.step, travel.high].all(it => limits.allows(it))
}
