import sim
import system { FakeDisk }

fn disk_with_notes() -> FakeDisk {
  var disk = FakeDisk.new()
  disk.files["notes.txt"] = copy "old".bytes
  disk
}

with Fs, Disk = disk_with_notes()

test "whatever fails, the file is whole, and a save that's reported has happened" {
  var file = NotesFile.open("notes.txt")
  simulate(() => {
    file.save("newer") catch _ {}
  })

  Disk.restart(Sim.below(9))

  expect Fs.files["notes.txt"] == "newer"
    or (Fs.files["notes.txt"] == "old" and file.text() == "old")
}
