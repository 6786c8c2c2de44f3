// What the screen shows, and what each key does.
import extra/term_ui as ui
import extra/tui { Style }
import ./app { App }
import ./sheet

// This runs again after every key, so the state changes only inside a handler.
pub fn show(edit app: App) {
  ui.label(" {app.name}", style: Style { reverse: true })
  ui.with_size((columns, rows) => workspace(edit app, columns, rows))
  if ui.is_pressed(:char('q'), mods: :ctrl, help: "quit") { ui.quit() }
  ui.key_help()
}

fn workspace(edit app: App, columns: Size, rows: Size) {
  ui.on_event(event => app.notes.handle(event, columns, rows))
  page = app.notes.page(columns)

  // This needs no handler, since doing it again changes nothing.
  app.top = page.scrolled(app.top, rows)
  ui.canvas((edit frame) => sheet.draw(edit frame, page, app.top))
}
