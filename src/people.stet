// The engine works on numbers instead of names. People are numbered in the order of their names, so
// rows that are sorted by number are also sorted by name.
import csv
import ./records { Records }

pub type Person = u32

pub type People { pub readonly names: List<Text>, numbers: Map<Text, Person> }
  claim every name, number in @numbers { @names.get(number) == name }

// Numbers everyone in the records, and these others.
pub fn People.of(records: Records, others: [Text] = []) -> People {
  var everyone = Set.of(others)
  for record in records.all {
    everyone.add(record.parent)
    everyone.add(record.child)
  }

  var names = everyone.keys(), numbers = Map<Text, Person>()
  names.sort()
  for number, name in names { numbers[name] = Person(number) }
  People { names, numbers }
}

pub fn People.count(self) -> Size { @names.size }

// Each person's name as a cell of CSV, by number.
pub fn People.csv_cells(self) -> List<Text> {
  var writer = csv.Writer.for_programs(',', line_ending: :lf)
  @names.map(name => {
    writer.write_cell(name)
    copy writer.take_text().trim_suffix("\n")
  })
}

pub fn People.find(self, name: Str) -> Person? { try @numbers.get(name) }

// The name has to be one of those that were numbered.
pub fn People.number(self, name: Str) -> Person {
  claim @find(name) == result and @names.get(result) == name

  @find(name) else panic("everyone who is named has a number")
}
