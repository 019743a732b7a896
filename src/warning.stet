// What a command points out without refusing it, because it's valid but likely to be a slip.
import ./loops { Loop }

pub type Warning =
  | long_cell(first_line: Int, last_line: Int)  // In a CSV file.
  | repeated_header(line: Int)                  // In a CSV file.
  | lone_variable(line: Int, variable: Text)    // In the rules.
  | unknown_name(Text)                          // In the rules or a query.
  | own_ancestors(Loop)                         // In the records.

pub fn Warning.message(self) -> Text {
  match self {
    :long_cell(first, last) => "line {first}: a quoted cell runs on to line {last}"
    :repeated_header(line) => "line {line}: this row repeats the header"
    :lone_variable(line, variable) =>
      "line {line}: {variable} appears only once; write _ for anyone"
    :unknown_name(name) => "nobody is named {name}"
    :own_ancestors(found) => found.summary()
  }
}
