import big { Integer }
import ./passage
import ./reaction { Reaction }

pub fn reaction_in(line: Str) -> Reaction {
  [found] = passage.find_all(line) else panic("there isn't just one passage in {line}")
  :reaction(reaction) = found.reading else panic("can't read {line}")
  reaction
}

pub fn integers(numbers: [Int]) -> List<Integer> { numbers.map(number => Integer.from_int(number)) }
