// Means, medians and deviations of whole numbers.

// Rounds to the nearest whole number.
pub fn mean(values: [Int]) -> Int {
  require not values.is_empty()
  claim -values.size <= 2 * (result * values.size - values.sum()) <= values.size
  claim result == average(values)
  claim any value in values { result <= value }

  spec highest = values.max() else 0
  prove values.sum() <= highest * values.size
  (values.sum() + values.size / 2).floor_div(values.size)
}

// The nearest whole number to the exact mean, or the higher of two.
pub spec fn average(values: [Int]) -> Int {
  if values.size == 0 { 0 } else { (2 * values.sum() + values.size).floor_div(2 * values.size) }
}

// Of two middle values, this is the higher.
pub fn median(values: [Int]) -> Int? { values.sorted().get(values.size / 2) }

// The standard deviation of a sample, which takes at least two values.
pub fn deviation(values: [Int]) -> Int? {
  if values.size < 2 { return none }
  center = mean(values)
  variance = values.sum(value => F64(value - center).powi(2)) / F64(values.size - 1)
  variance.sqrt().round().to_int() else panic("a deviation is no more than the values' range")
}

expect mean([1, 2, 6]) == 3
expect mean([1, 2, 2]) == 2
expect median([9, 1, 2]) == 2
expect deviation([10, 20, 30]) == 10
expect deviation([10]) is none
