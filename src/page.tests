// In these texts, | stands for the cursor. A row has room for 9 columns.
fn page_of(marked: Str) -> Page {
  Page { text: marked.replace("|", ""), cursor: marked.find_or_end('|'), columns: 10 }
}

fn moved_by(marked: Str, distance: Int) -> Text {
  page = page_of(marked)
  var text = page.text
  text.insert(page.offset_below(distance, page.cursor_column()), "|")
  text
}

test "the cursor keeps the column that's seen, and not the one that's typed" {
  expect moved_by("O -> O2|\nabcdefgh", 1) == "O -> O2\nabcdef|gh"
  expect moved_by("漢字漢\nabc|", -1) == "漢|字漢\nabc"
}

test "the cursor moves through the rows of a line, and stops at the ends" {
  expect moved_by("on|e two three four", 1) == "one two th|ree four"
  expect moved_by("ab cdefgh|i", -1) == "ab| cdefghi"
  expect moved_by("a|b\n\ncd", 9) == "ab\n\nc|d" and moved_by("ab\n\nc|d", -9) == "a|b\n\ncd"
}

test "a Windows line break isn't part of its line" {
  expect moved_by("a\r\nbcd|", -1) == "a|\r\nbcd"
    and moved_by("abc|\r\nd\r\n", 2) == "abc\r\nd\r\n|"
}

test "the page scrolls only as far as the cursor needs" {
  page = page_of("a\nb\nc\n|d\ne")
  expect [0, 2, 4, 6, 8, 99].map(top => page.scrolled(top, 3)) == [2, 2, 4, 6, 6, 6]
}
