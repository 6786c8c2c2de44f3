// The program's state, and the commands that change it.
import ./notes { Notes }

pub data App {
  name: Text,
  notes: Notes,
  top: Size = 0,  // the offset of the first row in sight
}

pub fn App.new(name: Str, text: Str) -> App { App { name, notes: Notes.new(text) } }
