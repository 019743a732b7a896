const ann_bo = Record { parent: "Ann", child: "Bo" }

fn mistake_in(text: Str) -> Text {
  _ = parse(text) catch e { return e.message }
  "no mistake"
}

test "columns are found by name, and blank rows are skipped" {
  expect parse("\u{feff}Child,note, PARENT\r\n Bo ,heir,Ann\r\n\r\n,,\r\n").records == [ann_bo]
}

test "a spreadsheet's empty row above the header is skipped" {
  expect parse(",\nparent,child\nAnn,Bo\n").records == [ann_bo]
}

table Blank | line: Str {
  empty     | "\n"
  spaces    | " \t\n"
  commas    | ",,\r\n"
  quotes    | "\"\", \n"
}

test "blank rows make no difference, wherever they are" (gaps: [List<Blank>; 3]) {
  blanks = gaps.map(gap => gap.map(blank => blank.line).join(""))
  expect parse("{blanks[0]}parent,child\n{blanks[1]}Ann,Bo\n{blanks[2]}").records == [ann_bo]
}

test mistake_in {
  ""                         => "the first line has to name the columns, with one called parent"
  "Ann,Bo\n"                 => "the first line has to name the columns, with one called parent"
  "parent,child,child\n"     => "the first line has to name the columns, with one called child"
  "parent,child\nA,B\nA,B,C" => "line 3: expected 2 cells, but found 3"
  "parent,child\n\nA, \n"    => "line 3: a name can't be blank"
  "parent,child\n\"A\nB\",C" => "line 2: a name can't hold a line break or other control character"
}

test "printed records load again" {
  var records = Records.new()
  records.add([ann_bo, Record { parent: `Cy, "the Bald"`, child: "=Di" }])
  expect parse(write(records)).records == records.all
}

test "a quote that is never closed is a mistake" {
  expect parse("parent,child\nAnn,Bo\n\"Cy,Di\n") fails Mistake { .. }
}
