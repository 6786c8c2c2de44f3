// What a terminal sends for each key that the tests press. Tab is just "\t", and Enter "\r".
import extra/tui

pub const up = "\x1b[A"
pub const down = "\x1b[B"
pub const right = "\x1b[C"
pub const left = "\x1b[D"
pub const home = "\x1b[H"
pub const end = "\x1b[F"
pub const start_of_notes = "\x1b[1;5H"
pub const end_of_notes = "\x1b[1;5F"
pub const page_up = "\x1b[5~"
pub const page_down = "\x1b[6~"

pub const backspace = "\x7f"
pub const delete = "\x1b[3~"
pub const undo = "\x1a"
pub const redo = "\x12"
pub const cut = "\x0b"
pub const cut_to_start = "\x15"
pub const cut_word = "\x17"
pub const put_back = "\x19"

pub const shift_tab = "\x1b[Z"
pub const f1 = "\x1bOP"
pub const f2 = "\x1bOQ"
pub const f3 = "\x1bOR"
pub const f4 = "\x1bOS"

pub const save = "\x13"
pub const overwrite = "\x0f"
pub const quit = "\x11"
pub const ctrl_c = "\x03"
pub const discard = "\x04"
pub const escape = "\x1b"

// Some keys that move the cursor or change the notes, for tests that press them at random.
pub const editing_keys = [down, end, up, right, left, delete, undo, redo, shift_tab, cut]

// Each key, by itself and with Shift, Alt or Ctrl.
pub fn all_keys() -> List<tui.Event> {
  var keys: List<tui.Key> = [
    :enter,
    :tab,
    :backspace,
    :escape,
    :insert,
    :delete,
    :function(1),
    :function(2),
    :function(3),
    :function(4),
    :up,
    :down,
    :left,
    :right,
    :home,
    :end,
    :page_up,
    :page_down,
  ]
  for c in " -/_abcdefghijklmnopqrstuvwxyz".chars { keys.push(:char(c)) }
  [tui.Mods.plain, :shift, :alt, :ctrl].flat_map(mods => keys.map(key => tui.Event.key(key, mods)))
}
