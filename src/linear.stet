// Solves systems of linear equations exactly, in integers of any size. This module knows nothing
// about chemistry.
part proofs/linear

import big { Integer }

// An equation's factors. It says that the sum of each factor times its unknown is zero.
pub type Row = List<Integer>

// A system in reduced row echelon form. An unknown is either free, or has a *pivot*: an equation
// that gives it in terms of the free ones.
pub type System { pivots: List<Row?> }
  claim is_reduced(@pivots)

// The sum of the first `count` factors times their values.
pub spec fn dot(row: [Integer], values: [Integer], count: Int) -> Int {
  if count <= 0 or count > row.size or count > values.size { return 0 }
  dot(row, values, count - 1) + row[count - 1].value() * values[count - 1].value()
}

pub spec fn solves(values: [Integer], row: [Integer]) -> Bool {
  values.size == row.size and dot(row, values, row.size) == 0
}

pub spec fn System.is_solved_by(self, values: [Integer]) -> Bool {
  values.size == @pivots.size and every entry in @pivots {
    if entry is some(pivot) { solves(values, pivot) }
  }
}

pub spec fn all_positive(values: [Integer]) -> Bool {
  every value in values { value.value() > 0 }
}

pub spec fn in_proportion(a: [Integer], b: [Integer]) -> Bool {
  a.size == b.size and every i in 0..a.size {
    every j in 0..a.size { a[i].value() * b[j].value() == a[j].value() * b[i].value() }
  }
}

pub spec fn is_at_least(values: [Integer], floors: [Integer]) -> Bool {
  values.size == floors.size
    and every at in 0..floors.size { values[at].value() >= floors[at].value() }
}

// A fraction of any size.
pub spec data Ratio { top: Int, bottom: Int }

pub spec fn Ratio.leaves_whole(self, number: Int) -> Bool {
  @bottom > 0 and number * @top % @bottom == 0
}

pub spec fn Ratio.leaves_all_whole(self, numbers: [Integer]) -> Bool {
  @bottom > 0 and every number in numbers { @leaves_whole(number.value()) }
}

// Whether only a whole number leaves all of these whole, when they're multiplied by it.
pub spec fn has_no_common_factor(numbers: [Integer]) -> Bool {
  numbers.size == 0 or every ratio: Ratio {
    if ratio.leaves_all_whole(numbers) { ratio.leaves_whole(1) }
  }
}

pub fn System.new(width: Size) -> System {
  claim result.width() == width
  claim every values: List<Integer> {
    if values.size == width { result.is_solved_by(values) }
  }

  System { pivots: List.filled(width, none) }
}

pub fn System.width(self) -> Size { @pivots.size }

// How many independent solutions there are.
pub fn System.dimension(self) -> Size { @pivots.count(pivot => pivot is none) }

pub fn System.add(edit self, equation: [Integer]) {
  require equation.size == @width()
  claim @width() == (old self).width()

  // The solutions are just those that the equation doesn't rule out.
  claim every values: List<Integer> {
    @is_solved_by(values) == ((old self).is_solved_by(values) and solves(values, equation))
  }

  var row = copy equation
  for column, entry in @pivots {
    invariant row.size == @pivots.size
    invariant every at in 0..column { @pivots[at] is none or row[at].value() == 0 }
    invariant every values: List<Integer> {
      if @is_solved_by(values) { solves(values, row) == solves(values, equation) }
    }

    if entry is some(pivot) { row = eliminated(row, pivot, column) }
  }

  // If nothing is left, the equation follows from the earlier ones.
  column = row.find_where(factor => not factor.is_zero()) else {
    prove every values: List<Integer> { dot(row, values, row.size) == 0 }

    return
  }

  @add_pivot(row, column)
}

// Returns a solution in which every unknown is positive, in its lowest terms.
pub fn System.positive_solution(self) -> List<Integer>? {
  claim if result is some(found) {
    @is_solved_by(found) and all_positive(found) and has_no_common_factor(found)
  }

  claim if result is none {
    every values: List<Integer> { not (@is_solved_by(values) and all_positive(values)) }
  }

  @solution_above(List.filled(@width(), Integer.from_int(1)))
}

// Given one positive solution, returns another that isn't in proportion to it.
pub fn System.second_solution(self, first: [Integer]) -> List<Integer> {
  proved require @dimension() > 1 and @is_solved_by(first) and all_positive(first)
  claim @is_solved_by(result) and all_positive(result) and not in_proportion(first, result)

  // This step moves one free unknown, and leaves another where it is.
  moved = @pivots.find_where(entry => entry is none) else panic("there's a free unknown")
  spec still = @pivots.find_last_where(entry => entry is none) else 0
  prove still != moved
  step = @solution_from(unit(@width(), moved))

  // Enough of the first solution outweighs any part of the step that's negative.
  var weight = Integer.from_int(1)
  for at, value in step {
    invariant weight.value() > 0 and every done in step[..at] { weight.value() + done.value() > 0 }

    weight = weight.add(value.abs())
  }

  second = List.filled_by(@width(), at => first[at].mul(weight).add(step[at]))
  prove every row: List<Integer> {
    if solves(first, row) and solves(step, row) { solves(second, row) }
  } by {
    dot_is_linear_in_values(row, second, 1, first, weight.value(), step, 1, row.size)
  }

  spec (x, y) = (first[moved].value(), first[still].value())
  prove step[moved].value() > 0 and step[still].value() == 0 and y > 0
  prove y * second[moved].value() - x * second[still].value() == y * step[moved].value()
  second
}

// Returns a solution that uses this unknown, has none that's negative, and can't be split into two
// simpler ones.
pub fn System.simplest_solution_with(self, column: Size) -> List<Integer>? {
  @solution_above(unit(@width(), column))
}

// A 1 for one unknown, and 0 for the others.
fn unit(width: Size, column: Size) -> List<Integer> {
  List.filled_by(width, at => Integer.from_int(if at == column { 1 } else { 0 }))
}

// Looks for a solution whose unknowns are at least `floors`, and returns it in its lowest terms.
//
// This is the dual simplex method. The free unknowns stay at their floors. If that leaves another
// below its own, it trades places with a free one that can raise it. Always choosing the lowest
// columns is Bland's rule, which keeps the search from going in circles.
fn System.solution_above(self, floors: [Integer]) -> List<Integer>? {
  require floors.size == @width()
  claim if result is some(found) {
    @is_solved_by(found)
      and if all_positive(floors) { all_positive(found) and has_no_common_factor(found) }
  }

  claim if result is none {
    every values: List<Integer> { not (@is_solved_by(values) and is_at_least(values, floors)) }
  }

  var system = self
  while system.first_below(floors) is some(low) {
    invariant system.width() == @width()
    invariant every values: List<Integer> { @is_solved_by(values) == system.is_solved_by(values) }

    row = system.pivots[low] else panic("only an unknown with a pivot can be below its floor")
    column = row.find_where(factor => factor.sign() < 0) else {
      prove every values: List<Integer> {
        not (solves(values, row) and is_at_least(values, floors))
      } by {
        dot_grows(row, floors, values, row.size)
      }

      return none
    }

    system.pivots[low] = none
    system.add_pivot(row, column)
  }

  system.solution_from(floors)
}

fn System.first_below(self, floors: [Integer]) -> Size? {
  require floors.size == @width()
  claim if result is some(low) {
    low < @pivots.size and @pivots[low] is some(pivot) and dot(pivot, floors, pivot.size) > 0
  }

  claim if result is none { has_none_below(@pivots, floors) }

  for column, entry in @pivots {
    if entry is some(pivot) and weighted_sum(pivot, floors).sign() > 0 { return column }
  }

  none
}

// Returns the solution whose free unknowns are in proportion to `free_values`, in its lowest terms.
fn System.solution_from(self, free_values: [Integer]) -> List<Integer> {
  require free_values.size == @width()
  claim @is_solved_by(result)
  claim every at, entry in @pivots {
    if entry is none { result[at].value().sign() == free_values[at].value().sign() }
  }

  claim if all_positive(free_values) and has_none_below(@pivots, free_values) {
    all_positive(result) and has_no_common_factor(result)
  }

  scale = @common_multiple()
  scaled = free_values.map(value => value.mul(scale))
  values = List.filled_by(@width(), at => {
    if @pivots[at] is some(pivot) {
      scaled[at].sub(divided(weighted_sum(pivot, scaled), pivot[at]))
    } else {
      scaled[at]
    }
  })

  prove every at in 0..values.size {
    if @pivots[at] is some(pivot) { solves(values, pivot) }
  } by {
    if @pivots[at] is some(pivot) { dot_with_one_changed(pivot, scaled, values, at, values.size) }
  }

  prove every at in 0..values.size {
    if has_none_below(@pivots, free_values) and all_positive(free_values) { values[at].value() > 0 }
  } by {
    if @pivots[at] is some(pivot) {
      dot_is_linear_in_values(
        pivot,
        scaled,
        1,
        free_values,
        scale.value(),
        free_values,
        0,
        values.size,
      )
    }
  }

  in_lowest_terms(values)
}

// The least number that each pivot's factor for its own unknown goes into.
fn System.common_multiple(self) -> Integer {
  claim result.value() > 0

  var multiple = Integer.from_int(1)
  for column, entry in @pivots {
    invariant multiple.value() > 0

    pivot = entry else continue
    common = multiple.magnitude.gcd(pivot[column].magnitude).to_integer()
    multiple = multiple.mul(divided(pivot[column], common))
  }

  multiple
}

// Makes `row` the pivot of a free unknown, and takes that unknown out of the other pivots.
fn System.add_pivot(edit self, row: [Integer], column: Size) {
  proved require row.size == @pivots.size and column < row.size and row[column].value() != 0
  proved require every at in 0..row.size { @pivots[at] is none or row[at].value() == 0 }
  claim @width() == (old self).width()
  claim every values: List<Integer> {
    @is_solved_by(values) == ((old self).is_solved_by(values) and solves(values, row))
  }

  pivot = if row[column].sign() < 0 { negated(row) } else { copy row }
  @pivots = List.filled_by(@width(), at => {
    if at == column {
      some(pivot)
    } else {
      @pivots[at].map(other => eliminated(other, pivot, column))
    }
  })
}

fn negated(row: [Integer]) -> Row {
  claim result.size == row.size
  claim every at in 0..row.size { result[at].value() == -row[at].value() }
  claim every values: List<Integer> { solves(values, row) == solves(values, result) } by {
    dot_is_linear(result, 1, row, -1, row, 0, values, row.size)
  }

  row.map(factor => factor.neg())
}

// Subtracts a multiple of `pivot` from a positive multiple of `row`, to cancel one unknown.
fn eliminated(take row: Row, pivot: [Integer], column: Size) -> Row {
  proved require row.size == pivot.size and column < row.size and pivot[column].value() > 0
  claim result.size == pivot.size and result[column].value() == 0
  claim every at in 0..pivot.size {
    if pivot[at].value() == 0 { result[at].value().sign() == (old row)[at].value().sign() }
  }

  claim every values: List<Integer> {
    if solves(values, pivot) { solves(values, result) == solves(values, old row) }
  }

  times = row[column]
  if times.is_zero() { return row }
  scale = pivot[column]
  combined = List.filled_by(row.size, at => row[at].mul(scale).sub(pivot[at].mul(times)))
  prove every values: List<Integer> {
    if solves(values, pivot) { solves(values, combined) == solves(values, row) }
  } by {
    dot_is_linear(combined, 1, row, scale.value(), pivot, -times.value(), values, row.size)
  }

  shrunk(combined)
}

// Keeps an equation's factors small. Any common divisor would do for that, so this uses the
// library's gcd, which is faster than `greatest_common_divisor` but isn't proved.
fn shrunk(take row: Row) -> Row {
  claim result.size == (old row).size
  claim every at in 0..result.size { result[at].value().sign() == (old row)[at].value().sign() }
  claim every values: List<Integer> { solves(values, result) == solves(values, old row) }

  var common = big.Nat.zero()
  for factor in row {
    common = common.gcd(factor.magnitude)
    if common.to_u64() == 1 { return row }
  }

  if common.is_zero() { return row }
  divisor = common.to_integer()
  smaller = row.map(factor => divided(factor, divisor))
  prove every values: List<Integer> { solves(values, smaller) == solves(values, row) } by {
    dot_is_linear(smaller, divisor.value(), row, 1, row, 0, values, row.size)
  }

  smaller
}

// Puts a positive fraction in its lowest terms.
pub fn reduced(top: Integer, bottom: Integer) -> (Integer, Integer) {
  proved require top.value() > 0 and bottom.value() > 0
  claim result.0.value() * bottom.value() == top.value() * result.1.value()
  claim every whole: Integer {
    if whole.value() * bottom.value() == top.value() { result.1.value() == 1 }
  }

  lowest = in_lowest_terms([top, bottom])
  prove every whole: Integer {
    if whole.value() * bottom.value() == top.value() { lowest[1].value() == 1 }
  } by {
    prove lowest[0].value() == whole.value() * lowest[1].value()
    prove Ratio { top: 1, bottom: lowest[1].value() }.leaves_all_whole(lowest)
  }

  (lowest[0], lowest[1])
}

// Whether some positive numbers all share a factor over 1.
pub fn share_a_factor(numbers: [Integer]) -> Bool {
  proved require all_positive(numbers)
  claim result == not has_no_common_factor(numbers)

  lowest = in_lowest_terms(numbers)
  prove if has_no_common_factor(numbers) { lowest == numbers } by {
    lowest_terms_are_least(lowest, numbers)
    lowest_terms_are_least(numbers, lowest)
    equal_by_values(lowest, numbers)
  }

  lowest != numbers
}

// Divides the numbers by their greatest common divisor.
fn in_lowest_terms(take numbers: List<Integer>) -> List<Integer> {
  claim result.size == (old numbers).size
  claim every at in 0..result.size {
    result[at].value().sign() == (old numbers)[at].value().sign()
  }

  claim in_proportion(result, old numbers)
  claim if any number in old numbers { number.value() != 0 } { has_no_common_factor(result) }
  claim every row: List<Integer> { solves(result, row) == solves(old numbers, row) }

  divisor = common_divisor(numbers)
  if divisor.compare(Integer.from_int(1)) <= 0 { return numbers }
  lowest = numbers.map(number => divided(number, divisor))
  prove every row: List<Integer> { solves(lowest, row) == solves(numbers, row) } by {
    dot_is_linear_in_values(row, lowest, divisor.value(), numbers, 1, numbers, 0, numbers.size)
  }

  prove every ratio: Ratio {
    if ratio.leaves_all_whole(lowest) { ratio.leaves_whole(1) }
  } by {
    finer = Ratio { top: ratio.top, bottom: ratio.bottom * divisor.value() }
    prove every at in 0..numbers.size { finer.leaves_whole(numbers[at].value()) }

    common_factor_cancels(ratio, 1, divisor.value())
  }

  lowest
}

fn common_divisor(numbers: [Integer]) -> Integer {
  claim if any number in numbers { number.value() != 0 } { result.value() > 0 }
  claim every ratio: Ratio {
    if ratio.leaves_all_whole(numbers) { ratio.leaves_whole(result.value()) }
  }

  var divisor = big.Nat.zero()
  for number in numbers {
    invariant every ratio: Ratio {
      if ratio.leaves_all_whole(numbers) { ratio.leaves_whole(divisor.value()) }
    }

    divisor = greatest_common_divisor(divisor, number.magnitude)
    if divisor.to_u64() == 1 { break }
  }

  divisor.to_integer()
}

// This is Euclid's algorithm. The library has one too, but nothing is proved of that.
fn greatest_common_divisor(take a: big.Nat, take b: big.Nat) -> big.Nat {
  claim if (old a).value() > 0 or (old b).value() > 0 { result.value() > 0 }
  claim every ratio: Ratio {
    if ratio.leaves_whole((old a).value()) and ratio.leaves_whole((old b).value()) {
      ratio.leaves_whole(result.value())
    }
  }

  while a.div_rem(b) is some(division) {
    invariant if (old a).value() > 0 or (old b).value() > 0 { a.value() > 0 or b.value() > 0 }
    invariant every ratio: Ratio {
      if ratio.leaves_whole((old a).value()) and ratio.leaves_whole((old b).value()) {
        ratio.leaves_whole(a.value()) and ratio.leaves_whole(b.value())
      }
    }

    a = replace(edit b, division.remainder)
  }

  a
}

fn divided(number: Integer, divisor: Integer) -> Integer {
  claim result.value() * divisor.value() == number.value()

  division = number.div_rem_truncated(divisor) else panic("a divisor is never zero")
  if not division.remainder.is_zero() { panic("a divisor always goes exactly") }
  division.quotient
}

fn weighted_sum(row: [Integer], values: [Integer]) -> Integer {
  require values.size == row.size
  claim result.value() == dot(row, values, row.size)

  var sum = Integer.from_int(0)
  for at, factor in row {
    if not factor.is_zero() { sum = sum.add(factor.mul(values[at])) }
  }

  sum
}
