// Sums of products, for claims about loop bounds, addresses and positions.

// Any list of numbers, for a claim about all of them.
pub spec data Point { values: List<Int> }

// The sum of the first `count` products.
pub spec fn dot(factors: [Int], values: [Int], count: Int) -> Int {
  opaque

  decreases count

  if count <= 0 { return 0 }
  dot(factors, values, count - 1) + (factors.get(count - 1) else 0) * (values.get(count - 1) else 0)
}

pub proof fn same_dot(factors: [Int], these: [Int], those: [Int], count: Int) {
  require count <= min(these.size, those.size), every at in 0..count { these[at] == those[at] }
  decreases count
  claim dot(factors, these, count) == dot(factors, those, count)

  if count > 0 { same_dot(factors, these, those, count - 1) }
}

pub proof fn dot_commutes(these: [Int], those: [Int], count: Int) {
  decreases count
  claim dot(these, those, count) == dot(those, these, count)

  if count > 0 { dot_commutes(these, those, count - 1) }
}

pub proof fn dot_of_zeros(factors: [Int], values: [Int], count: Int) {
  require every factor in factors { factor == 0 }
  decreases count
  claim dot(factors, values, count) == 0

  if count > 0 { dot_of_zeros(factors, values, count - 1) }
}

pub proof fn one_factor_differs(these: [Int], those: [Int], at: Int, values: [Int], count: Int) {
  require 0 <= at < min(these.size, values.size), those.size == these.size
  require every other in 0..these.size { other == at or those[other] == these[other] }
  decreases count
  claim dot(those, values, count)
    == dot(these, values, count) + if at < count { (those[at] - these[at]) * values[at] } else { 0 }

  if count > 0 { one_factor_differs(these, those, at, values, count - 1) }
}

pub proof fn one_value_differs(factors: [Int], these: [Int], those: [Int], at: Int, count: Int) {
  require 0 <= at < count <= min(these.size, factors.size), those.size == these.size
  require every other in 0..these.size { other == at or those[other] == these[other] }
  claim dot(factors, those, count)
    == dot(factors, these, count) + factors[at] * (those[at] - these[at])
}

pub proof fn dot_of_sum(factors: [Int], sum: [Int], these: [Int], those: [Int], count: Int) {
  require these.size == sum.size,
    those.size == sum.size,
    every at in 0..sum.size { sum[at] == these[at] + those[at] }
  decreases count
  claim dot(factors, sum, count) == dot(factors, these, count) + dot(factors, those, count)

  if count > 0 { dot_of_sum(factors, sum, these, those, count - 1) }
}

pub spec fn wrapped(address: Int) -> Int { address.floor_mod(1 << 64) }

pub proof fn wrapped_product(sum: Int, stride: Int, times: Int) {
  claim wrapped(sum + wrapped(stride) * times) == wrapped(sum + stride * times)
}
