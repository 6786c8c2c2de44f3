// What the screen shows, and what each key does.
import extra/term_ui as ui
import extra/tui { Style }
import ./app { App }
import ./panel
import ./sheet

// The panel is this tall unless it needs more, so that the notes seldom move.
const usual_panel_rows = 5

const help = """
  Formulas     H2O   K4[Fe(CN)6]   CuSO4.5H2O   NaCl(aq)
  Charges      Na+   Fe3+   NH4+   e-   and to be exact, SO4^2-   I3^-
  Reactions    H2 + O2 -> H2O   N2 + H2 <=> NH3   HgO + heat -> Hg + O2
  Multipliers  Any that's written, even a 1, is kept by Tab, F2 and F3.

  Tab              Write in the multipliers that are on offer
  Shift-Tab        Clear this reaction's multipliers
  F2  F3           Complete it in acid, in base: adds H2O, H+ or OH-, e-
  F4               Replace its multipliers with the smallest balance
  Ctrl-Z  Ctrl-R   Undo, redo
  Ctrl-K  Ctrl-Y   Cut to the end of the line, put it back
  Ctrl-Home, -End  Go to the start or the end of the notes
  Ctrl-S  Ctrl-Q   Save, quit

  """

// This runs again after every key, so the state changes only inside a handler.
pub fn show(edit app: App) {
  ui.intercept_keys(event => {
    app.notice.clear()

    // Ctrl-C asks about unsaved work too, since it's easily pressed in the hope of copying.
    if event is not :key(:char('c'), :ctrl) { return false }
    app.notes.end_cut()
    quit_if_saved(edit app)
    true
  })

  title(app)
  ui.with_size((columns, rows) => workspace(edit app, columns, rows))
  if ui.is_pressed(:tab, help: "balance") { app.accept_offer() }
  if ui.is_pressed(:tab, mods: :shift, help: "clear") { app.clear_multipliers() }
  if ui.is_pressed(:function(1), help: "help") { app.dialog = :help }
  if ui.is_pressed(:char('s'), mods: :ctrl, help: "save") { app.save() }
  if ui.is_pressed(:char('q'), mods: :ctrl, help: "quit") { quit_if_saved(edit app) }

  // The last row has no room for these at 80 columns, so the panel and the help name them.
  if ui.is_pressed(:function(2)) { app.complete(:acid) }
  if ui.is_pressed(:function(3)) { app.complete(:base) }
  if ui.is_pressed(:function(4)) { app.write_smallest() }
  if app.notice.is_empty() {
    ui.key_help()
  } else {
    ui.text(app.notice, style: Style { bold: true })
  }

  match app.dialog {
    some(:help) => help_dialog(edit app)
    some(:unsaved) => unsaved_dialog(edit app)
    some(:changed_elsewhere) => changed_dialog(edit app)
    none => {}
  }
}

fn title(app: App) {
  state = if app.is_saved() { "" } else { " (not saved)" }
  ui.row(style: Style { reverse: true }, () => {
    ui.label(" {app.file.path.display()}{state}", style: Style { reverse: true })
  })
}

fn workspace(edit app: App, columns: Size, rows: Size) {
  page = app.notes.page(sheet.text_columns(columns))
  (line, cursor) = app.notes.current_line()
  details = panel.rows(line.text, edit app.memo, cursor, max(columns - 1, 0))
  panel_rows = min(1 + max(details.size, usual_panel_rows), rows * 2 / 3)
  text_rows = rows - panel_rows
  ui.on_event(event => app.notes.handle(event, page.columns, text_rows))

  // This needs no handler, since doing it again changes nothing.
  app.top = page.scrolled(app.top, text_rows)
  ui.canvas(
    height: :fixed(text_rows),
    (edit frame) => sheet.draw(edit frame, page, app.top, edit app.memo),
  )
  ui.column(height: :fixed(panel_rows), () => {
    ui.separator()
    for row in details { ui.styled_text([tui.Run { text: " " }] + row, wraps: false) }
  })
}

fn quit_if_saved(edit app: App) {
  if app.is_saved() { ui.quit() } else { app.dialog = :unsaved }
}

fn help_dialog(edit app: App) {
  ui.dialog("help", "Help", width: :fixed(76), () => {
    ui.text(help)
    if ui.is_pressed(:escape, help: "go back") or ui.is_pressed(:function(1)) { app.dialog = none }
    ui.key_help()
  })
}

// The answers in the next two dialogs need Ctrl, so that a sentence that's being typed can't give
// one.
fn unsaved_dialog(edit app: App) {
  ui.dialog("unsaved", "Save your changes first?", width: :fixed(64), () => {
    if ui.is_pressed(:char('s'), mods: :ctrl, help: "save and quit") {
      app.save()
      if app.is_saved() { ui.quit() }
    }

    if ui.is_pressed(:char('d'), mods: :ctrl, help: "discard") { ui.quit() }
    if ui.is_pressed(:escape, help: "go back") { app.dialog = none }
    ui.key_help()
  })
}

fn changed_dialog(edit app: App) {
  ui.dialog("changed", "Not saved", () => {
    ui.text("Another program has changed this file.")
    if ui.is_pressed(:char('o'), mods: :ctrl, help: "overwrite it") { app.overwrite() }
    if ui.is_pressed(:escape, help: "go back") { app.dialog = none }
    ui.key_help()
  })
}
