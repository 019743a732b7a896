// The engine works on numbers instead of names. People are numbered in the order of their names, so
// rows that are sorted by number are also sorted by name.
import ./records { Records }

pub type Person = u32

pub type People { names: List<Text>, numbers: Map<Text, Person> }

// Numbers everyone in the records, and these others.
pub fn People.of(records: Records, others: [Text] = []) -> People {
  var everyone = Set.of(others)
  for record in records.all {
    everyone.add(record.parent)
    everyone.add(record.child)
  }

  var names = everyone.keys(), numbers = Map<Text, Person>()
  names.sort()
  for number, name in names { numbers[name] = Person(number) }
  People { names, numbers }
}

pub fn People.count(self) -> Size { @names.size }

pub fn People.name(self, person: Person) -> Str { @names[person] }

pub fn People.find(self, name: Str) -> Person? { try @numbers.get(name) }

// The name has to be one of those that were numbered.
pub fn People.number(self, name: Str) -> Person {
  @find(name) else panic("everyone who is named has a number")
}
