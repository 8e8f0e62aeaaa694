// The layout of an event file: headings such as [runners], each followed by rows of cells.
import unicode

pub table Section | layout: Str                                      | most_cells: Int {
  event           | "setting; value"                                 | 2
  courses         | "course; first checkpoint; interval in minutes"  | 3
  classes         | "class; course; vacancies, if any"               | 3
  runners         | "name; club, if any; class; fixed start, if any" | 4
  families        | "runner; runner; minutes apart"                  | 3
  private         | "runner"                                         | 1
}

pub data Row { line: Int, section: Section, cells: List<Text> }

// Something that the organizer has to correct. It has no line if it's about the whole file.
pub data Mistake { line: Int?, message: Text }
pub data Mistakes { all: List<Mistake> }

// A cell that was left off the end of the row is blank.
pub fn Row.cell(self, column: Size) -> Str {
  claim if @cells.get(column) is some(cell) { result == cell } else { result.is_empty() }

  if column < @cells.size { @cells[column] } else { "" }
}

pub fn Row.required(self, column: Size) -> Str {
  if @cell(column).is_empty() { fail @layout_mistake() }
  @cell(column)
}

pub fn Row.mistake(self, message: Str) -> Mistake { Mistake { line: @line, message } }

fn Row.layout_mistake(self) -> Mistake {
  @mistake("a row in [{@section.name}] should be: {@section.layout}")
}

// Calls `handle` on every item, and then fails if any of the calls did, so that one run can report
// many mistakes.
pub fn try_each<T>(items: [T], handle: fn(T) fails Mistake) {
  var all = List<Mistake>()
  for item in items {
    handle(item) catch mistake { all.push(mistake) }
  }

  if not all.is_empty() { fail Mistakes { all } }
}

// Of the first `done` lines, each that isn't blank, a comment or a heading gives one row, in the
// section that it's under.
spec fn are_rows_of(lines: [List<Text>], done: Int, rows: [Row]) -> Bool {
  (every index in 0..done {
    rows.count(row => row.line == index + 1) == if is_row(lines[index]) { 1 } else { 0 }
  })
    and every row in rows {
      1 <= row.line <= done
        and row.cells == lines[row.line - 1]
        and last_heading(lines, row.line) is some(heading)
        and heading.lower_ascii() == "[{row.section.name}]"
    }
}

spec fn is_row(cells: [Text]) -> Bool {
  cells.size > 0 and not cells[0].starts_with("#") and not is_heading(cells)
}

spec fn is_heading(cells: [Text]) -> Bool { cells.size == 1 and cells[0].starts_with("[") }

spec fn last_heading(lines: [List<Text>], done: Int) -> Text? {
  if done <= 0 or done > lines.size { return none }
  if is_heading(lines[done - 1]) { lines[done - 1][0] } else { last_heading(lines, done - 1) }
}

pub fn read_rows(file: [u8]) -> List<Row> {
  claim if succeeds {
    are_rows_of(split_lines(file), split_lines(file).size, result)
  }

  lines = split_lines(file)
  var rows = List<Row>(), section: Section? = none
  for index, cells in lines {
    invariant are_rows_of(lines, index, rows)
    invariant if section is some(open) {
      last_heading(lines, index) is some(heading) and heading.lower_ascii() == "[{open.name}]"
    }

    line = index + 1
    if cells.is_empty() or cells[0].starts_with("#") { continue }
    if cells.any(cell => cell.chars.any(c => c.is_unsafe_to_print())) {
      fail only_mistake(line, "this line has a control character")
    }

    if cells.size == 1 and cells[0].starts_with("[") {
      section = read_heading(line, cells[0])
    } else {
      current = section else fail only_mistake(line, "expected a heading such as [event]")
      rows.push(Row { line, section: current, cells })
    }
  }

  try_each(rows, row => if row.cells.size > row.section.most_cells { fail row.layout_mistake() })
  rows
}

pub fn only_mistake(line: Int?, message: Str) -> Mistakes {
  Mistakes { all: [Mistake { line, message }] }
}

// Returns the cells of each line.
fn split_lines(file: [u8]) -> List<List<Text>> {
  text = without_invisibles(decode(file))
  lines = text.lines()
  if lines.find_where(line => may_hide_a_row(line)) is some(index) {
    fail only_mistake(index + 1, "this comment has an unusual line break, which could hide a row")
  }

  cells_by_line = lines.map(line => split_cells(line))
  for index, cells in cells_by_line {
    if find_error_value(cells) is some(value) {
      fail only_mistake(
        index + 1,
        "{value} looks like a spreadsheet's error. If it's a comment, put a space after the #",
      )
    }
  }

  cells_by_line
}

// One of these in the first cell would make a row pass for a comment.
fn find_error_value(cells: [Text]) -> Text? {
  first = try cells.first()
  if first.starts_with("#") and not is_error_value(first) { return none }
  try cells.first_where(cell => is_error_value(cell))
}

// A formula that fails leaves #N/A, or a word such as #REF! or #NIMI? in the user's language.
fn is_error_value(cell: Str) -> Bool {
  if cell is "#N/A" | "#PUUTTUU" { return true }
  cell.starts_with("#")
    and (cell.ends_with("!") or cell.ends_with("?"))
    and not cell.chars.any(c => c == ' ' or unicode.is_lower(c))
}

// An editor may show a new line after any of these, where we'd still be in the comment.
fn may_hide_a_row(line: Str) -> Bool {
  text = unicode.trim(line)
  text.starts_with("#")
    and text.chars.any(c => c is '\r' | '\u{b}' | '\u{c}' | '\u{85}' | '\u{2028}' | '\u{2029}')
}

fn decode(file: [u8]) -> Str {
  file.utf8() else {
    index = file.split('\n').list().find_where(line => line.utf8() is none)
      else panic("a line break is never inside a character")
    fail only_mistake(index + 1, "this line isn't UTF-8, so save the file again as UTF-8")
  }
}

// Pasted text brings soft hyphens and zero-width spaces, which would tell apart names that look the
// same. Marks that change the direction of text stay, so that a row which has one is refused.
pub fn without_invisibles(text: Str) -> Text {
  unicode
    .split_where(text, c => unicode.is_default_ignorable(c) and not c.is_unsafe_to_print())
    .join("")
}

// Tabs separate cells too, and blank cells at the end are dropped, so that rows can be pasted from
// a spreadsheet.
fn split_cells(line: Str) -> List<Text> {
  var cells = line.split_in(ascii_set(";\t")).map(cell => single_spaced(cell))
  while cells.last() is some(last) and last.is_empty() { _ = cells.pop() }
  cells
}

pub fn single_spaced(text: Str) -> Text { unicode.words(text).join(" ") }

fn read_heading(line: Int, heading: Str) -> Section {
  for section in Section.all {
    if heading.lower_ascii() == "[{section.name}]" { return section }
  }

  known = Section.all.map(section => "[{section.name}]").join(", ")
  fail only_mistake(line, "{heading} isn't one of the headings {known}")
}
