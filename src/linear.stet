// Solves systems of linear equations exactly, in integers of any size. This module knows nothing
// about chemistry.
import big { Integer }

// An equation's factors. It says that the sum of each factor times its unknown is zero.
pub type Row = List<Integer>

// An equation that gives the unknown in `column`, which no other pivot's row mentions. Its factor
// for that unknown is positive.
type Pivot { column: Size, row: Row }

// A system in reduced row echelon form.
pub type System { pub readonly width: Size, pivots: List<Pivot> = [] }

pub fn System.new(width: Size) -> System { System { width } }

// How many independent solutions there are.
pub fn System.dimension(self) -> Size { @width - @pivots.size }

pub fn System.add(edit self, equation: [Integer]) {
  require equation.size == @width

  var row = copy equation
  for pivot in @pivots { row = eliminated(row, pivot) }

  // If nothing is left, the equation follows from the earlier ones.
  column = row.find_where(factor => not factor.is_zero()) else return
  @add_pivot(row, column)
}

// Returns a solution in which every unknown is positive, in its lowest terms.
pub fn System.positive_solution(self) -> List<Integer>? {
  @solution_above(List.filled(@width, Integer.from_int(1)))
}

// Returns a solution that uses this unknown, has none that's negative, and can't be split into two
// simpler ones.
pub fn System.simplest_solution_with(self, column: Size) -> List<Integer>? {
  @solution_above(List.filled_by(@width, at => Integer.from_int(if at == column { 1 } else { 0 })))
}

// Looks for a solution whose unknowns are at least `floors`, and returns it in its lowest terms.
//
// This is the dual simplex method. The free unknowns stay at their floors. If that leaves a pivot's
// unknown below its own, it trades places with a free one that can raise it. Always choosing the
// lowest columns is Bland's rule, which keeps the search from going in circles.
fn System.solution_above(self, floors: [Integer]) -> List<Integer>? {
  var system = self
  while system.first_pivot_below(floors) is some(at) {
    row = system.pivots.remove(at).row
    column = try row.find_where(factor => factor.negative)
    system.add_pivot(row, column)
  }

  system.solution_from(floors)
}

fn System.first_pivot_below(self, floors: [Integer]) -> Size? {
  var first: Size? = none
  for at, pivot in @pivots {
    if first is some(found) and @pivots[found].column < pivot.column { continue }
    if weighted_sum(pivot.row, floors).sign() > 0 { first = at }
  }

  first
}

// Returns the solution whose free unknowns are in proportion to `free_values`, in its lowest terms.
fn System.solution_from(self, free_values: [Integer]) -> List<Integer> {
  var scale = Integer.from_int(1)
  for pivot in @pivots {
    factor = pivot.row[pivot.column]
    common = scale.magnitude.gcd(factor.magnitude).to_integer()
    scale = scale.mul(divided(factor, common))
  }

  var values = free_values.map(value => value.mul(scale))
  for pivot in @pivots {
    excess = divided(weighted_sum(pivot.row, values), pivot.row[pivot.column])
    values[pivot.column] = values[pivot.column].sub(excess)
  }

  in_lowest_terms(values)
}

fn System.add_pivot(edit self, row: [Integer], column: Size) {
  signed = if row[column].negative { row.map(factor => factor.neg()) } else { copy row }
  pivot = Pivot { column, row: signed }
  for edit other in @pivots { other.row = eliminated(other.row, pivot) }
  @pivots.push(pivot)
}

// Subtracts the pivot's equation from a positive multiple of `row`, to cancel the pivot's unknown.
fn eliminated(take row: Row, pivot: Pivot) -> Row {
  times = row[pivot.column]
  if times.is_zero() { return row }
  scale = pivot.row[pivot.column]
  in_lowest_terms(List.filled_by(row.size, at => row[at].mul(scale).sub(pivot.row[at].mul(times))))
}

// Divides the numbers by their greatest common divisor.
pub fn in_lowest_terms(take numbers: List<Integer>) -> List<Integer> {
  divisor = common_divisor(numbers)
  if divisor.compare(Integer.from_int(1)) <= 0 { return numbers }
  numbers.map(number => divided(number, divisor))
}

fn common_divisor(numbers: [Integer]) -> Integer {
  var divisor = big.Nat.zero()
  for number in numbers {
    divisor = divisor.gcd(number.magnitude)
    if divisor.to_u64() == 1 { break }
  }

  divisor.to_integer()
}

fn divided(number: Integer, divisor: Integer) -> Integer {
  division = number.div_rem_truncated(divisor) else panic("a divisor is never zero")
  if not division.remainder.is_zero() { panic("a divisor always goes exactly") }
  division.quotient
}

fn weighted_sum(row: [Integer], values: [Integer]) -> Integer {
  var sum = Integer.from_int(0)
  for at, factor in row {
    if not factor.is_zero() { sum = sum.add(factor.mul(values[at])) }
  }

  sum
}
