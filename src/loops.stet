// Finds the people whom mistaken records make their own ancestors. This reads only the records, so
// it doesn't depend on the rules, and takes time in proportion to the number of records.
import ./cycles
import ./people { People }
import ./records { Record, Records }

// People who are all each other's ancestors, and the records between them, of which at least one is
// a mistake. Both lists are sorted. Someone who only descends from a loop isn't in it.
pub data Loop { people: List<Text> = [], records: List<Record> = [] }

// Returns the loops in the order of their first names.
pub fn find(records: Records) -> List<Loop> {
  everyone = People.of(records)
  links = records.all.map(r => (Int(everyone.number(r.parent)), Int(everyone.number(r.child))))
  leader_of = cycles.leaders(everyone.count(), links)

  var loops = Map<Int, Loop>()
  for at, (parent, child) in links {
    id = leader_of[parent]
    if leader_of[child] == id {
      // Everyone in a loop is a parent in it, and the records are sorted by parent.
      edit found = loops.get_or_insert(id, Loop {})
      record = records.all[at]
      if found.people.last() != record.parent { found.people.push(record.parent) }
      found.records.push(record)
    }
  }

  loops.values()
}

pub fn Loop.summary(self) -> Text {
  if @people is [one] { return "{one} is their own ancestor" }
  "{@people.join(", ")} are their own ancestors"
}

pub fn Loop.details(self) -> Text {
  var text = "{@summary()}:\n"
  for record in @records {
    text.add("  {record.parent} is a parent of {record.child}\n")
  }

  text
}
