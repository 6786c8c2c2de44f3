// margin [FILE]
//
// Edits chemistry notes, and balances the reactions in them.
import cli
import io
import screen_io { ScreenIo }
import terminal
import extra/term_ui as ui
import ./app { App }
import ./storage { NotesFile }
import ./view

// Edits the chemistry notes in FILE, or else in notes.txt, and balances their reactions.
data Options { file: cli.File? }

Options is cli.Cli { file as "FILE" }

// How long the program has to finish after a signal such as SIGTERM.
const time_to_stop = 5s

// Takes over the terminal, runs the view until it ends, and then puts the terminal back.
fn run_on_screen(edit app: App) -> ui.Ending {
  (ending, received) = terminal.full_screen(time_to_stop, screen => with ScreenIo = screen.io() {
    // Leaving the mouse to the terminal lets the user select and copy text as usual.
    options = ui.Options { uses_mouse: false }
    ui.run(edit app, options, (edit draft, edit provider) => with ui.View = edit provider {
      view.show(edit draft)
    })
  })

  // If a signal stopped the program, it exits by that signal once main has returned.
  if received is some(signal) { Signals.exit_with_signal(signal) }
  ending
}

// Keeps unsaved work when there's nobody to ask, as when the terminal has been closed.
fn rescue(edit app: App) {
  if app.is_saved() { return }
  text = app.notes.text()
  app.file.save(text) catch problem {
    io.append_lines("rescued-notes.txt", "{text}\n") catch _ {
      Console.print(text)
      return io.print_error("margin: {problem}, so the notes are printed above")
    }

    io.print_error("margin: {problem}, so the notes were added to rescued-notes.txt")
  }
}

fn main() -> u8 {
  options = cli.read<Options>("margin") catch e { return cli.report(e) }
  path: Path = if options.file is some(file) { file.path() } else { "notes.txt" }
  var app = App.new(NotesFile.open(path) catch e { return io.report(1, "margin: {e}") })
  ending = run_on_screen(edit app) catch e {
    rescue(edit app)
    return io.report(1, "margin: can't use the terminal: {e}")
  }

  if ending is :quit { return 0 }
  rescue(edit app)
  130  // as a shell reports an interruption
}
