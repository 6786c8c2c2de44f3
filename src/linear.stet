// Solves systems of linear equations exactly, in integers of any size. This module knows nothing
// about chemistry.
import big { Integer }

// An equation's factors. It says that the sum of each factor times its unknown is zero.
pub type Row = List<Integer>

// A system in reduced row echelon form. An unknown is either free, or has a *pivot*: an equation
// that gives it in terms of the free ones.
pub type System { pivots: List<Row?> }

pub fn System.new(width: Size) -> System { System { pivots: List.filled(width, none) } }

pub fn System.width(self) -> Size { @pivots.size }

// How many independent solutions there are.
pub fn System.dimension(self) -> Size { @pivots.count(pivot => pivot is none) }

pub fn System.add(edit self, equation: [Integer]) {
  require equation.size == @width()

  var row = copy equation
  for column, entry in @pivots {
    if entry is some(pivot) { row = eliminated(row, pivot, column) }
  }

  // If nothing is left, the equation follows from the earlier ones.
  column = row.find_where(factor => not factor.is_zero()) else return
  @add_pivot(row, column)
}

// Returns a solution in which every unknown is positive, in its lowest terms.
pub fn System.positive_solution(self) -> List<Integer>? {
  @solution_above(List.filled(@width(), Integer.from_int(1)))
}

// Returns a solution that uses this unknown, has none that's negative, and can't be split into two
// simpler ones.
pub fn System.simplest_solution_with(self, column: Size) -> List<Integer>? {
  @solution_above(
    List.filled_by(@width(), at => Integer.from_int(if at == column { 1 } else { 0 }))
  )
}

// Looks for a solution whose unknowns are at least `floors`, and returns it in its lowest terms.
//
// This is the dual simplex method. The free unknowns stay at their floors. If that leaves another
// below its own, it trades places with a free one that can raise it. Always choosing the lowest
// columns is Bland's rule, which keeps the search from going in circles.
fn System.solution_above(self, floors: [Integer]) -> List<Integer>? {
  require floors.size == @width()

  var system = self
  while system.first_below(floors) is some(low) {
    row = system.pivots[low] else panic("only an unknown with a pivot can be below its floor")
    column = try row.find_where(factor => factor.negative)
    system.pivots[low] = none
    system.add_pivot(row, column)
  }

  system.solution_from(floors)
}

fn System.first_below(self, floors: [Integer]) -> Size? {
  require floors.size == @width()

  for column, entry in @pivots {
    if entry is some(pivot) and weighted_sum(pivot, floors).sign() > 0 { return column }
  }

  none
}

// Returns the solution whose free unknowns are in proportion to `free_values`, in its lowest terms.
fn System.solution_from(self, free_values: [Integer]) -> List<Integer> {
  var scale = Integer.from_int(1)
  for column, entry in @pivots {
    pivot = entry else continue
    common = scale.magnitude.gcd(pivot[column].magnitude).to_integer()
    scale = scale.mul(divided(pivot[column], common))
  }

  var values = free_values.map(value => value.mul(scale))
  for column, entry in @pivots {
    pivot = entry else continue
    excess = divided(weighted_sum(pivot, values), pivot[column])
    values[column] = values[column].sub(excess)
  }

  in_lowest_terms(values)
}

// Makes `row` the pivot of a free unknown, and takes that unknown out of the other pivots.
fn System.add_pivot(edit self, row: [Integer], column: Size) {
  pivot = if row[column].negative { negated(row) } else { copy row }
  @pivots = List.filled_by(@width(), at => {
    if at == column {
      some(pivot)
    } else {
      @pivots[at].map(other => eliminated(other, pivot, column))
    }
  })
}

fn negated(row: [Integer]) -> Row { row.map(factor => factor.neg()) }

// Subtracts a multiple of `pivot` from a positive multiple of `row`, to cancel one unknown.
fn eliminated(take row: Row, pivot: [Integer], column: Size) -> Row {
  times = row[column]
  if times.is_zero() { return row }
  scale = pivot[column]
  in_lowest_terms(List.filled_by(row.size, at => row[at].mul(scale).sub(pivot[at].mul(times))))
}

// Divides the numbers by their greatest common divisor.
pub fn in_lowest_terms(take numbers: List<Integer>) -> List<Integer> {
  divisor = common_divisor(numbers)
  if divisor.compare(Integer.from_int(1)) <= 0 { return numbers }
  numbers.map(number => divided(number, divisor))
}

fn common_divisor(numbers: [Integer]) -> Integer {
  var divisor = big.Nat.zero()
  for number in numbers {
    divisor = divisor.gcd(number.magnitude)
    if divisor.to_u64() == 1 { break }
  }

  divisor.to_integer()
}

fn divided(number: Integer, divisor: Integer) -> Integer {
  division = number.div_rem_truncated(divisor) else panic("a divisor is never zero")
  if not division.remainder.is_zero() { panic("a divisor always goes exactly") }
  division.quotient
}

fn weighted_sum(row: [Integer], values: [Integer]) -> Integer {
  var sum = Integer.from_int(0)
  for at, factor in row {
    if not factor.is_zero() { sum = sum.add(factor.mul(values[at])) }
  }

  sum
}
