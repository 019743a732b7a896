// Parentage records, and the CSV that they are loaded from and printed as.
import bytes { Bytes }
import csv
import unicode
import ./failures { Mistake }

pub data Record { parent: Text, child: Text }

pub Record is Ordered

// The records are kept sorted and without repeats, so the same ones are always saved as the same
// bytes, in whatever order they were loaded.
pub type Records { pub readonly all: List<Record> = [] }

pub Records is Bytes { is_saved = true }

pub fn Records.new() -> Records { Records {} }

pub fn Records.add(edit self, take more: List<Record>) {
  claim every record: Record {
    @all.has(record) == ((old @all).has(record) or (old more).has(record))
  }

  @all.append(more)
  @all.sort()
  @all.dedup()
}

// Returns false if there is no such record.
pub fn Records.remove(edit self, record: Record) -> Bool {
  claim result == (old @all).has(record)
  claim every other: Record {
    @all.count_of(other) == (old @all).count_of(other) - Int(result and other == record)
  }

  at = @all.find(record) else return false
  @all.remove(at)
  true
}

pub fn Records.count_naming(self, name: Text) -> Size {
  @all.count(record => record.parent == name or record.child == name)
}

pub fn Records.renamed(self, old_name: Text, new_name: Text) -> Records {
  claim every record: Record {
    result.all.has(record) == any was in @all { record == was.renamed(old_name, new_name) }
  }

  var renamed = Records.new()
  renamed.add(@all.map(record => record.renamed(old_name, new_name)))
  renamed
}

pub fn Record.renamed(self, old_name: Text, new_name: Text) -> Record {
  Record {
    parent: name_after(@parent, old_name, new_name),
    child: name_after(@child, old_name, new_name),
  }
}

pub fn Records.to_csv(self) -> Text {
  var writer = csv.Writer.for_programs(',', line_ending: :lf)
  writer.write_row(["parent", "child"])
  for record in @all { writer.write_row([record.parent, record.child]) }
  writer.take_text()
}

// Returns the one spelling by which a person is known, so that stray spaces and the two ways of
// encoding an accent don't split someone in two.
pub fn parse_name(written: Str) -> Text {
  name = unicode.trim(written)
  if name.is_empty() { fail Mistake { message: "a name can't be blank" } }
  if name.chars.any(c => c is '\u{0}'..='\u{1f}' | '\u{7f}'..='\u{9f}') {
    fail Mistake { message: "a name can't hold a line break or other control character" }
  }

  unicode.nfc(name)
}

// What someone is called after a rename.
pub fn name_after(name: Str, old_name: Str, new_name: Str) -> Text {
  claim (name == old_name and result == new_name) or (name != old_name and result == name)

  if name == old_name { new_name } else { name }
}

pub fn parse_record(parent: Str, child: Str) -> Record {
  Record { parent: parse_name(parent), child: parse_name(child) }
}

// The warnings are of what's valid CSV but likely to be a slip, in the file's order.
pub data CsvFile { records: List<Record>, warnings: List<Text> }

// The header has to name both columns, since a guess at their order could turn the tree over.
pub fn parse_csv(text: Str) -> CsvFile {
  read_rows(text) catch csv.ParseError(e) { fail Mistake { message: "{e}" } }
}

fn read_rows(text: Str) -> CsvFile {
  var reader = csv.reader(text, ','), records = List<Record>(), warnings = List<Text>()
  header = if next_row(edit reader, edit warnings) {
    reader.row.map(cell => cell.trim().lower_ascii())
  } else {
    []
  }

  warn_of_long_cells(reader, edit warnings)
  parent_column = find_column(header, "parent")
  child_column = find_column(header, "child")
  while next_row(edit reader, edit warnings) {
    line = reader.line
    if reader.row.size != header.size {
      message = "line {line}: expected {header.size} cells, but found {reader.row.size}"
      fail Mistake { message }
    }

    record = parse_record(reader.row[parent_column], reader.row[child_column]) catch e {
      fail Mistake { message: "line {line}: {e.message}" }
    }

    if is_heading(record.parent, "parent") and is_heading(record.child, "child") {
      warnings.push("line {line}: this row repeats the header")
    }

    warn_of_long_cells(reader, edit warnings)
    records.push(record)
  }

  CsvFile { records, warnings }
}

// Moves to the next row that isn't blank, and returns false if there is none.
fn next_row(edit reader: csv.Reader, edit warnings: List<Text>) -> Bool {
  while reader.next() {
    if not reader.row.all(cell => cell.is_blank()) { return true }
    warn_of_long_cells(reader, edit warnings)
  }

  false
}

// A ditto mark opens a quoted cell, which swallows the rows up to the next one.
fn warn_of_long_cells(reader: csv.Reader, edit warnings: List<Text>) {
  var first: Int = reader.line
  for cell in reader.row {
    last = first + cell.count("\n")
    if last > first {
      warnings.push("line {first}: a quoted cell runs on to line {last}")
    }

    first = last
  }
}

// A file that was joined on to another may have brought its byte order mark along.
fn is_heading(name: Str, heading: Str) -> Bool {
  unicode.trim(name.trim_prefix("\u{feff}")).equals_no_case_ascii(heading)
}

fn find_column(header: [Text], name: Str) -> Int {
  if header.count(cell => cell == name) == 1 and header.find(name) is some(at) { return at }
  fail Mistake { message: "the first line has to name the columns, with one called {name}" }
}
