// The text that's being edited, with its cursor and its undo history.
import unicode
import extra/tui
import ./page { Line, Page }
import ./rewrite { Rewritten }

pub type Notes {
  editor: tui.Editor,
  line_break: Text,           // what Enter types, which follows the file
  goal_column: Size? = none,  // where a run of moves up and down began
  cut: Text? = none,          // what Ctrl-K last cut, unless the editor has a newer cut of its own
  cut_at: Size? = none,       // where that was, until another key ends the run of Ctrl-K
}

pub fn Notes.new(text: Str) -> Notes {
  var editor = tui.Editor.with_text(text, [])
  editor.set_cursor(0)
  Notes { editor, line_break: if text.contains("\r\n") { "\r\n" } else { "\n" } }
}

pub spec fn Notes.contents(self) -> [u8] { @editor.contents() }

// Whether these notes are `before` with one line replaced, and every other byte as it was.
pub spec fn Notes.replaces(self, before: Notes, line: Line, text: [u8]) -> Bool {
  line.is_in(before.contents())
    and @contents()
      == before.contents()[..line.start] + text + before.contents()[line.start + line.text.size..]
}

pub fn Notes.text(self) -> Text { @editor.text() }

pub fn Notes.page(self, columns: Size) -> Page {
  Page { text: @text(), cursor: @cursor(), columns }
}

// Applies a key or a paste, on a page of this size. Returns false if it means nothing here.
pub fn Notes.handle(edit self, event: tui.Event, columns: Size, rows: Size) -> Bool {
  if event is not :key(:char('k' | 'y'), :ctrl) | :focus_gained | :focus_lost { @end_cut() }
  if rows_to_move(event, rows) is some(distance) {
    @move_by(distance, columns)
    return true
  }

  @goal_column = none
  match event {
    :key(:enter, :plain) => @replace(@cursor(), @cursor(), @line_break)
    :key(:home, :ctrl) => @editor.set_cursor(0)
    :key(:end, :ctrl) => @editor.set_cursor(@text().size)
    :key(:char('z'), :ctrl) => _ = @editor.undo()
    :key(:char('r'), :ctrl) => _ = @editor.redo()
    :key(:char('k'), :ctrl) => @cut_to_line_end()
    :key(:char('y'), :ctrl) if @cut is some(cut) => @put_back(cut)
    else => return @leave_to_editor(event)
  }

  true
}

// Makes the next Ctrl-K start a new cut.
pub fn Notes.end_cut(edit self) { @cut_at = none }

// Returns the cursor's line, and its offset in that.
pub fn Notes.current_line(self) -> (Line, Size) {
  claim result.0.is_in(@contents())
  claim result.0.start + result.1 == @editor.before_cursor.size

  line = page.line_at(@text(), @cursor())
  (line, @cursor() - line.start)
}

pub fn Notes.replace_line(edit self, line: Line, rewritten: Rewritten) {
  proved require line.is_in(@contents())
  claim @replaces(old self, line, rewritten.line)

  before = @text()
  @replace(line.start, line.end(), rewritten.line)

  // The editor rounds offsets to whole graphemes, and isn't proved to leave a line's ends alone.
  if @text() != before[..line.start] + rewritten.line + before[line.end()..] {
    _ = @editor.undo()
    panic("the editor changed more than the line")
  }

  @editor.set_cursor(line.start + rewritten.cursor)
  @goal_column = none
  @end_cut()
}

fn Notes.cursor(self) -> Size { @editor.before_cursor.size }

fn Notes.size(self) -> Size { @cursor() + @editor.after_cursor.size }

// This is an undo step of its own.
fn Notes.replace(edit self, start: Size, end: Size, text: Str) {
  @editor.end_undo_step()
  _ = @editor.replace(start, end, text)
  @editor.end_undo_step()
}

// A cut can join its two sides into one grapheme, such as a letter and an accent, and the cursor
// then moves past the join. The editor only replaces whole graphemes, so this retypes that one.
fn Notes.replace_at_cut(edit self, start: Size, end: Size, text: Str) {
  notes = @text()
  (from, to) = (unicode.grapheme_start(notes, start), max(end, @cursor()))
  @replace(from, to, notes[from..start] + text + notes[end..to])
}

// Cuts the rest of the line's text, or else its line break.
fn Notes.cut_to_line_end(edit self) {
  start = @cut_at else @cursor()
  rest = @text()[start..]
  if rest.is_empty() { return @editor.end_undo_step() }

  line = page.line_at(rest, 0).text
  taken: Str = if not line.is_empty() { line } else if rest[0] == '\r' { "\r\n" } else { "\n" }
  @replace_at_cut(start, start + taken.size, "")
  @cut = if @cut_at is not none and @cut is some(earlier) { earlier + taken } else { taken }
  @cut_at = start
}

fn Notes.put_back(edit self, cut: Str) {
  start = @cut_at else @cursor()
  @replace_at_cut(start, start, cut)
  if @cut_at.take() is not none { @editor.set_cursor(start + cut.size) }
}

// The editor keeps what its own keys cut, and its Ctrl-Y puts that back.
fn Notes.leave_to_editor(edit self, event: tui.Event) -> Bool {
  size = @size()
  is_handled = @editor.handle_event(event)
  is_cut =
    event is :key(:char('u' | 'w'), :ctrl) | :key(:char('d'), :alt) | :key(:backspace, :alt | :ctrl)
  if is_cut and @size() < size { @cut = none }
  is_handled
}

fn Notes.move_by(edit self, distance: Int, columns: Size) {
  shown = @page(columns)
  column = @goal_column else shown.cursor_column()
  @goal_column = column
  @editor.set_cursor(shown.offset_below(distance, column))
}

fn rows_to_move(event: tui.Event, page_rows: Size) -> Int? {
  match event {
    :key(:up, :plain) => -1
    :key(:down, :plain) => 1
    :key(:page_up, :plain) => -page_rows
    :key(:page_down, :plain) => page_rows
    else => none
  }
}
