// Reads the office's CSV files, and says which rows are wrong.
import csv
import time
import unicode
import ./span { ClockTime }

const ditto_message = "a lone quote runs on to a later line, so write out any ditto marks in words"

// The failure of a function that reads one row.
pub data BadRow { message: Text }

pub data Problem { line: Int, message: Text }

pub data BadSheet { file: Text, problems: List<Problem> }

pub type Row { reader: read csv.Reader }

// Moves to the next row that isn't blank, or returns false at the end of the file.
fn next_row(edit reader: csv.Reader) -> Bool {
  claim before csv.Reader.next(current) {
    csv.Reader.next never called or current.row.all(cell => cell.is_blank())
  }

  claim if succeeds { last csv.Reader.next returned found and found == result }

  while reader.next() {
    if not reader.row.all(cell => cell.is_blank()) { return true }
  }

  false
}

fn open_sheet(text: Str, separator: csv.Separator) -> csv.Reader {
  var reader = csv.named_reader(text, separator)
  reader.rename_columns(name => name.trim().lower_ascii())
  reader
}

// The separator is the one that splits the header into the columns, since a guess from the rows can
// be misled by a parent's words. If none does, a guess will do for saying what's wrong.
fn separator_of(text: Str, columns: [Str]) -> csv.Separator {
  separators: [csv.Separator; 4] = [',', ';', '\t', '|']
  for separator in separators {
    reader = open_sheet(text, separator) catch _ { continue }
    if columns.all(column => reader.names.any(name => name == column)) { return separator }
  }

  // A ditto mark in the header would mislead the guess.
  separators.first_where(separator => ditto_lines(text, separator).has(1))
    else csv.guess_separator(text)
}

type Place = cell_start | unquoted | quoted | after_quote

// Whether there's nothing but spaces before the next separator or line end.
fn is_rest_of_cell_blank(rest: [u8], separator: csv.Separator) -> Bool {
  after_spaces = rest[rest.skip(0, " ")..]
  after_spaces.first() == separator
    or after_spaces.starts_with("\n")
    or after_spaces.starts_with("\r\n")
}

// The first line of each row in which a lone quote opens a cell that runs on to a later line. This
// reads the text itself, since the CSV reader gives up on a ditto mark that doesn't pair up neatly.
fn ditto_lines(text: Str, separator: csv.Separator) -> Set<Int> {
  if not text.has('"') { return Set() }
  bytes = text.trim_prefix("\u{feff}").bytes
  var found = Set<Int>(), place = Place.cell_start, line = 1, row_line = 1, is_lone = false
  for at, byte in bytes {
    if byte == '\n' { line += 1 }
    match (place, byte) {
      (:cell_start, '"') => {
        is_lone = is_rest_of_cell_blank(bytes[at + 1..], separator)
        place = :quoted
      }
      (:quoted, '"') => place = :after_quote
      (:after_quote, '"') => place = :quoted
      (:quoted, _) => if is_lone and byte == '\n' { _ = found.add(row_line) }
      (_, '\n') => {
        row_line = line
        place = :cell_start
      }
      else => place = if byte == separator { :cell_start } else { :unquoted }
    }
  }

  found
}

// Claims can't name a parameter's calls, so they name this function's.
fn handle_row(row: Row, handle: fn(Row) fails BadRow) { handle(row) }

// Calls `handle` for each row that isn't blank, and then fails with the problems of all of them.
// The file has to have `columns`, in any order, and may have others.
pub fn each_row(file: Str, text: Str, columns: [Str], handle: fn(Row) fails BadRow) {
  // It succeeds only if it reached the end of the file, and every row was handled and accepted.
  claim if succeeds { last next_row returned false and handle_row never failed }
  claim if succeeds { handle_row.calls.size == next_row.calls.size - 1 }

  separator = separator_of(text, columns)
  dittos = ditto_lines(text, separator)
  var problems = dittos.map(line => Problem { line, message: ditto_message })
  {
    var reader = open_sheet(text, separator)
    missing = columns.filter(column => not reader.names.any(name => name == column))
    for column in missing {
      problems.push(Problem { line: 1, message: "there's no column called \"{column}\"" })
    }

    while missing.is_empty() and next_row(edit reader) {
      invariant if problems.is_empty() {
        dittos.is_empty()
          and missing.is_empty()
          and handle_row never failed
          and handle_row.calls.size == next_row.calls.size
      }

      if dittos.has(reader.line) { continue }
      handle_row(Row { reader }, handle) catch e {
        problems.push(Problem { line: reader.line, message: e.message })
      }
    }
  } catch csv.ParseError(e) {
    problems.push(Problem { line: e.line, message: "{e.kind.message()}" })
  }

  if not problems.is_empty() {
    fail BadSheet { file, problems: problems.sorted_by(problem => problem.line) }
  }
}

pub fn Row.line(self) -> Int { @reader.line }

// Returns none if the cell is blank, or the file has no such column.
pub fn Row.optional(self, column: Str) -> Str? {
  cell = unicode.trim(try @reader.get(column))
  if cell.is_empty() { none } else { cell }
}

pub fn Row.text(self, column: Str) -> Str {
  @optional(column) else fail BadRow { message: "\"{column}\" is blank" }
}

// The items of a cell such as "Ada; Ben" or "Ada, Ben".
pub fn Row.items(self, column: Str) -> List<Text> {
  separators = ascii_set(";,")
  var items = List<Text>()
  for part in @text(column).split_in(separators) {
    item = unicode.trim(part)
    if not item.is_empty() { items.push(item) }
  }

  if items.is_empty() { fail @expected(column, "at least one name") }
  items
}

pub fn Row.date(self, column: Str) -> time.Date {
  time.Date.parse(@text(column)) else fail @expected(column, "a date like 2027-01-11")
}

pub fn Row.clock(self, column: Str) -> ClockTime {
  span.parse_clock(@text(column)) else fail @expected_time(column, "a time like 14:30")
}

// The problem with a cell that may end in a time. If that could mean two times, it offers both.
pub fn Row.expected_time(self, column: Str, wanted: Str) -> BadRow {
  if @optional(column) is some(cell)
      and cell.words().last() is some(word)
      and span.both_readings(word) is some((night, afternoon)) {
    readings = "{span.clock_text(night)} or {span.clock_text(afternoon)}"
    return @expected(column, "on the 24-hour clock, as {readings}")
  }

  @expected(column, wanted)
}

pub fn Row.expected(self, column: Str, wanted: Str) -> BadRow {
  BadRow { message: "\"{column}\" should be {wanted}, not \"{@optional(column) else ""}\"" }
}
