// The CSV that records are loaded from and printed as.
import csv
import unicode
import ./failures { Mistake }
import ./records { Record, Records, parse_record }
import ./warning { Warning }

pub fn write(records: Records) -> Text {
  var writer = csv.Writer.for_programs(',', line_ending: :lf)
  writer.write_row(["parent", "child"])
  for record in records.all { writer.write_row([record.parent, record.child]) }
  writer.take_text()
}

// The warnings are in the file's order.
pub data CsvFile { records: List<Record>, warnings: List<Warning> }

// The header has to name both columns, since a guess at their order could turn the tree over.
pub fn parse(text: Str) -> CsvFile {
  read_rows(text) catch csv.ParseError(e) { fail Mistake { message: "{e}" } }
}

fn read_rows(text: Str) -> CsvFile {
  var reader = csv.reader(text, ','), records = List<Record>(), warnings = List<Warning>()
  header = if next_row(edit reader, edit warnings) {
    reader.row.map(cell => cell.trim().lower_ascii())
  } else {
    []
  }

  collect_long_cells(reader, edit warnings)
  parent_column = find_column(header, "parent")
  child_column = find_column(header, "child")
  while next_row(edit reader, edit warnings) {
    line = reader.line
    if reader.row.size != header.size {
      message = "line {line}: expected {header.size} cells, but found {reader.row.size}"
      fail Mistake { message }
    }

    record = parse_record(reader.row[parent_column], reader.row[child_column]) catch e {
      fail Mistake { message: "line {line}: {e.message}" }
    }

    if is_heading(record.parent, "parent") and is_heading(record.child, "child") {
      warnings.push(:repeated_header(line))
    }

    collect_long_cells(reader, edit warnings)
    records.push(record)
  }

  CsvFile { records, warnings }
}

// Moves to the next row that isn't blank, and returns false if there is none.
fn next_row(edit reader: csv.Reader, edit warnings: List<Warning>) -> Bool {
  while reader.next() {
    if not reader.row.all(cell => cell.is_blank()) { return true }
    collect_long_cells(reader, edit warnings)
  }

  false
}

// A ditto mark opens a quoted cell, which swallows the rows up to the next one.
fn collect_long_cells(reader: csv.Reader, edit warnings: List<Warning>) {
  var first: Int = reader.line
  for cell in reader.row {
    last = first + cell.count("\n")
    if last > first { warnings.push(:long_cell(first, last)) }
    first = last
  }
}

// A file that was joined on to another may have brought its byte order mark along.
fn is_heading(name: Str, heading: Str) -> Bool {
  unicode.trim(name.trim_prefix("\u{feff}")).equals_no_case_ascii(heading)
}

fn find_column(header: [Text], name: Str) -> Int {
  if header.count(cell => cell == name) == 1 and header.find(name) is some(at) { return at }
  fail Mistake { message: "the first line has to name the columns, with one called {name}" }
}
