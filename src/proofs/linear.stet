// The lemmas behind the claims in linear.stet.
part of linear

// A pivot's factor for its own unknown is positive, and no other pivot mentions that unknown.
spec fn is_reduced(pivots: [Row?]) -> Bool {
  every column in 0..pivots.size {
    if pivots[column] is some(pivot) {
      pivot.size == pivots.size and pivot[column].value() > 0 and every other in 0..pivots.size {
        other == column or pivots[other] is none or pivot[other].value() == 0
      }
    }
  }
}

// Whether no unknown is below its floor when the free ones are at theirs.
spec fn has_none_below(pivots: [Row?], floors: [Integer]) -> Bool {
  every entry in pivots {
    if entry is some(pivot) { dot(pivot, floors, pivot.size) <= 0 }
  }
}

// If one row is a combination of two others, so is its sum.
proof fn dot_is_linear(
  row: [Integer],
  scale: Int,
  a: [Integer],
  a_times: Int,
  b: [Integer],
  b_times: Int,
  values: [Integer],
  count: Int,
) {
  require a.size == row.size and b.size == row.size
  require every at in 0..row.size {
    row[at].value() * scale == a[at].value() * a_times + b[at].value() * b_times
  }

  claim dot(row, values, count) * scale
    == dot(a, values, count) * a_times + dot(b, values, count) * b_times

  if count > 0 {
    dot_is_linear(row, scale, a, a_times, b, b_times, values, count - 1)
  }
}

// The same goes for values that are a combination of two others.
proof fn dot_is_linear_in_values(
  row: [Integer],
  values: [Integer],
  scale: Int,
  a: [Integer],
  a_times: Int,
  b: [Integer],
  b_times: Int,
  count: Int,
) {
  require a.size == values.size and b.size == values.size
  require every at in 0..values.size {
    values[at].value() * scale == a[at].value() * a_times + b[at].value() * b_times
  }

  claim dot(row, values, count) * scale
    == dot(row, a, count) * a_times + dot(row, b, count) * b_times

  if count > 0 {
    dot_is_linear_in_values(row, values, scale, a, a_times, b, b_times, count - 1)
  }
}

// Of the values that a row mentions, only one differs between `a` and `b`.
proof fn dot_with_one_changed(
  row: [Integer],
  a: [Integer],
  b: [Integer],
  changed: Int,
  count: Int,
) {
  require a.size == row.size and b.size == row.size
  require 0 <= changed < row.size and 0 <= count <= row.size
  require every at in 0..row.size {
    at == changed or row[at].value() == 0 or a[at].value() == b[at].value()
  }

  claim dot(row, b, count) - dot(row, a, count)
    == if changed < count {
      row[changed].value() * (b[changed].value() - a[changed].value())
    } else {
      0
    }

  if count > 0 { dot_with_one_changed(row, a, b, changed, count - 1) }
}

// With no negative factor, raising the values can't lower the sum.
proof fn dot_grows(row: [Integer], floors: [Integer], values: [Integer], count: Int) {
  require every factor in row { factor.value() >= 0 }
  claim if is_at_least(values, floors) { dot(row, values, count) >= dot(row, floors, count) }

  if count > 0 { dot_grows(row, floors, values, count - 1) }
}

// A row that mentions just two unknowns sums to just their two terms.
pub proof fn dot_of_two(row: [Integer], values: [Integer], i: Int, j: Int, count: Int) {
  require values.size == row.size and 0 <= count <= row.size
  require 0 <= i < row.size and 0 <= j < row.size and i != j
  require every at in 0..row.size { at == i or at == j or row[at].value() == 0 }
  claim dot(row, values, count)
    == (if i < count { row[i].value() * values[i].value() } else { 0 })
      + (if j < count { row[j].value() * values[j].value() } else { 0 })

  if count > 0 { dot_of_two(row, values, i, j, count - 1) }
}

// A system with at most one free unknown has no two independent positive solutions.
pub proof fn one_dimension_is_one_solution(system: System, a: [Integer], b: [Integer]) {
  require system.dimension() <= 1 and system.is_solved_by(a) and system.is_solved_by(b)
  require all_positive(a)
  claim in_proportion(a, b)

  pivots = system.pivots
  if pivots.size == 0 { return }
  free = pivots.find_where(entry => entry is none) else 0
  prove every other in 0..pivots.size { other == free or pivots[other] is not none }

  // Each pivot mentions only its own unknown and the free one, so it fixes their ratio.
  prove every at in 0..a.size {
    a[at].value() * b[free].value() == a[free].value() * b[at].value()
  } by {
    if at != free and pivots[at] is some(pivot) {
      dot_of_two(pivot, a, at, free, a.size)
      dot_of_two(pivot, b, at, free, a.size)
      same_ratio(
        pivot[at].value(),
        pivot[free].value(),
        a[at].value(),
        a[free].value(),
        b[at].value(),
        b[free].value(),
      )
    }
  }
}

// Two solutions of p x + q y = 0 are in proportion.
proof fn same_ratio(p: Int, q: Int, x1: Int, y1: Int, x2: Int, y2: Int) {
  require p > 0 and p * x1 + q * y1 == 0 and p * x2 + q * y2 == 0
  claim x1 * y2 == y1 * x2
}

proof fn common_factor_cancels(ratio: Ratio, number: Int, factor: Int) {
  require factor > 0
  claim Ratio { top: ratio.top, bottom: ratio.bottom * factor }.leaves_whole(number * factor)
    == ratio.leaves_whole(number)
}

proof fn multiple_has_no_remainder(times: Int, divisor: Int) {
  require divisor > 0
  claim times * divisor % divisor == 0
}

// Of the positive whole numbers that are in one proportion, those with no common factor are least.
pub proof fn lowest_terms_are_least(lowest: [Integer], other: [Integer]) {
  require has_no_common_factor(lowest) and in_proportion(lowest, other)
  require all_positive(lowest) and all_positive(other)
  claim is_at_least(other, lowest)

  prove every at in 0..lowest.size { other[at].value() >= lowest[at].value() } by {
    ratio = Ratio { top: other[at].value(), bottom: lowest[at].value() }
    prove every i in 0..lowest.size { ratio.leaves_whole(lowest[i].value()) } by {
      multiple_has_no_remainder(other[i].value(), ratio.bottom)
    }

    prove ratio.leaves_whole(1)
  }
}

pub proof fn equal_by_values(a: [Integer], b: [Integer]) {
  require a.size == b.size and every at in 0..a.size { a[at].value() == b[at].value() }
  claim a == b

  prove every at in 0..a.size { a[at] == b[at] } by { a[at].equals_by_value(b[at]) }
}
