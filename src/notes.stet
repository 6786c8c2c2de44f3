// The text that's being edited, with its cursor and its undo history.
import extra/tui
import ./page { Line, Page }
import ./rewrite { Rewritten }

pub type Notes {
  editor: tui.Editor,
  line_break: Text,           // what Enter types, which follows the file
  goal_column: Size? = none,  // where a run of moves up and down began
}

pub fn Notes.new(text: Str) -> Notes {
  var editor = tui.Editor.with_text(text, [])
  editor.set_cursor(0)
  Notes { editor, line_break: if text.contains("\r\n") { "\r\n" } else { "\n" } }
}

pub spec fn Notes.contents(self) -> [u8] { @editor.contents() }

// Whether these notes are `before` with one line replaced, and every other byte as it was.
pub spec fn Notes.replaces(self, before: Notes, line: Line, text: [u8]) -> Bool {
  line.is_in(before.contents())
    and @contents()
      == before.contents()[..line.start] + text + before.contents()[line.start + line.text.size..]
}

pub fn Notes.text(self) -> Text { @editor.text() }

pub fn Notes.page(self, columns: Size) -> Page {
  Page { text: @text(), cursor: @cursor(), columns }
}

// Applies a key or a paste, on a page of this size. Returns false if it means nothing here.
pub fn Notes.handle(edit self, event: tui.Event, columns: Size, rows: Size) -> Bool {
  if rows_to_move(event, rows) is some(distance) {
    @move_by(distance, columns)
    return true
  }

  @goal_column = none
  match event {
    :key(:enter, :plain) => @replace(@cursor(), @cursor(), @line_break)
    :key(:home, :ctrl) => @editor.set_cursor(0)
    :key(:end, :ctrl) => @editor.set_cursor(@text().size)
    :key(:char('z'), :ctrl) => _ = @editor.undo()
    :key(:char('r'), :ctrl) => _ = @editor.redo()
    else => return @editor.handle_event(event)
  }

  true
}

// Returns the cursor's line, and its offset in that.
pub fn Notes.current_line(self) -> (Line, Size) {
  claim result.0.is_in(@contents())

  line = page.line_at(@text(), @cursor())
  (line, @cursor() - line.start)
}

pub fn Notes.replace_line(edit self, line: Line, rewritten: Rewritten) {
  proved require line.is_in(@contents())
  claim @replaces(old self, line, rewritten.line)

  before = @text()
  @replace(line.start, line.end(), rewritten.line)

  // The editor rounds offsets to whole graphemes, and isn't proved to leave a line's ends alone.
  if @text() != before[..line.start] + rewritten.line + before[line.end()..] {
    _ = @editor.undo()
    panic("the editor changed more than the line")
  }

  @editor.set_cursor(line.start + rewritten.cursor)
  @goal_column = none
}

fn Notes.cursor(self) -> Size { @editor.before_cursor.size }

// This is an undo step of its own.
fn Notes.replace(edit self, start: Size, end: Size, text: Str) {
  @editor.end_undo_step()
  _ = @editor.replace(start, end, text)
  @editor.end_undo_step()
}

fn Notes.move_by(edit self, distance: Int, columns: Size) {
  shown = @page(columns)
  column = @goal_column else shown.cursor_column()
  @goal_column = column
  @editor.set_cursor(shown.offset_below(distance, column))
}

fn rows_to_move(event: tui.Event, page_rows: Size) -> Int? {
  match event {
    :key(:up, :plain) => -1
    :key(:down, :plain) => 1
    :key(:page_up, :plain) => -page_rows
    :key(:page_down, :plain) => page_rows
    else => none
  }
}
