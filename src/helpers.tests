// What several files of tests need. keys.tests and screens.tests have more.
import big { Integer }
import ./passage
import ./reaction { Reaction }

pub fn reaction_in(line: Str) -> Reaction {
  [found] = passage.find_all(line) else panic("there isn't just one passage in {line}")
  :reaction(reaction) = found.reading else panic("can't read {line}")
  reaction
}

pub fn integers(numbers: [Int]) -> List<Integer> { numbers.map(number => Integer.from_int(number)) }

// Turns a generated byte into one of the choices.
pub fn pick(choices: [Str], choice: u8) -> Text { choices[choice % choices.size] }

// Joins the scrap that each generated byte picks.
pub fn scraps_from(scraps: [Str], choices: [u8]) -> Text {
  choices.map(choice => pick(scraps, choice)).join("")
}
