// What a number may be. The types that hold the entries and the fields that take them share these.

pub data Limits { low: F64, high: F64, is_whole: Bool = false }

pub fn Limits.allows(self, number: F64) -> Bool {
  @low <= number <= @high and (not @is_whole or number == number.round())
}
