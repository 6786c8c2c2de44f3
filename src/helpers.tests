import big { Integer }
import extra/tui
import ./passage
import ./reaction { Reaction }

pub fn reaction_in(line: Str) -> Reaction {
  [found] = passage.find_all(line) else panic("there isn't just one passage in {line}")
  :reaction(reaction) = found.reading else panic("can't read {line}")
  reaction
}

pub fn integers(numbers: [Int]) -> List<Integer> { numbers.map(number => Integer.from_int(number)) }

// Each key, by itself and with Shift, Alt or Ctrl.
pub fn all_keys() -> List<tui.Event> {
  var keys: List<tui.Key> = [
    :enter,
    :tab,
    :backspace,
    :escape,
    :insert,
    :delete,
    :function(1),
    :function(2),
    :function(3),
    :function(4),
    :up,
    :down,
    :left,
    :right,
    :home,
    :end,
    :page_up,
    :page_down,
  ]
  for c in " -/_abcdefghijklmnopqrstuvwxyz".chars { keys.push(:char(c)) }
  [tui.Mods.plain, :shift, :alt, :ctrl].flat_map(mods => keys.map(key => tui.Event.key(key, mods)))
}
