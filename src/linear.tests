import ./helpers { integers }

fn system_of(width: Size, rows: [List<Int>]) -> System {
  var system = System.new(width)
  for row in rows { system.add(integers(row)) }
  system
}

test "a system with one solution gives it in its lowest terms" {
  system = system_of(3, [[2, 0, -2], [0, 2, -1]])
  expect system.dimension() == 1 and system.positive_solution() == integers([2, 1, 2])
}

test "an equation that follows from the others takes nothing away" {
  expect system_of(3, [[1, -1, 0], [0, 1, -1], [3, 0, -3], [0, 0, 0]]).dimension() == 1
}

test "a solution that needs a zero or a negative number isn't positive" {
  expect system_of(2, [[1, -1], [1, -2]]).positive_solution() is none
  expect system_of(3, [[1, -1, 0], [0, 0, 1]]).positive_solution() is none
  expect system_of(3, [[1, -1, 0], [0, 1, 1]]).positive_solution() is none
}

test "the simplest solutions leave out what they can" {
  system = system_of(4, [[1, 0, -1, -1], [0, 2, -1, -2]])
  expect system.dimension() == 2
  expect system.simplest_solution_with(2) == integers([2, 1, 2, 0])
  expect system.simplest_solution_with(3) == integers([1, 1, 0, 1])
}

type Factor = Int where -3 <= it <= 3
type Value = Int where 1 <= it <= 40

test "if a positive solution was planted, one is found" (rows: [[Factor; 6]], values: [Value; 6]) {
  // A seventh factor makes each row hold for these values and a 1.
  planted = rows.first_items(6).map(row => {
    var factors = row.map(factor => Int(factor)), sum = 0
    for at, factor in row { sum += factor * values[at] }
    factors.push(-sum)
    factors
  })

  found = system_of(7, planted).positive_solution() else panic("none was found")
  expect found.all(value => value.sign() > 0)
  expect planted.all(row => weighted_sum(integers(row), found).is_zero())
}
