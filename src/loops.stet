// Finds the people whom mistaken records make their own ancestors. This reads only the records, so
// it doesn't depend on the rules, and takes time in proportion to the number of records.
import ./names
import ./people { People }
import ./reachability { leads }
import ./records { Record, Records }

part proofs/loops

// People who are all each other's ancestors, and the records between them, of which at least one is
// a mistake. Both lists are sorted. Someone who only descends from a loop isn't in it.
pub data Loop { people: List<Text> = [], records: List<Record> = [] }

spec fn links_of(records: Records) -> [(Text, Text)] {
  records.all.map(record => (record.parent, record.child))
}

// Whether a chain of one or more records leads from one to the other.
pub spec fn is_ancestor(records: Records, elder: Text, person: Text) -> Bool {
  any record in records.all {
    record.parent == elder and leads(links_of(records), record.child, person)
  }
}

// Returns the loops in the order of their first names.
pub fn find(records: Records) -> List<Loop> {
  // Two people are in one loop just if each is the other's ancestor. They may be the same person.
  claim every a: Text {
    every b: Text {
      (any found in result { found.people.has(a) and found.people.has(b) })
        == (is_ancestor(records, a, b) and is_ancestor(records, b, a))
    }
  }

  ids = loop_ids(records)
  var loops = Map<Size, Loop>()
  for at, record in records.all {
    invariant every id, found in loops {
      every name in found.people {
        any i in 0..at { ids[i] == id and records.all[i].parent == name }
      }
    }

    invariant every i in 0..at {
      if ids[i] is some(id) {
        loops.get(id) is some(found) and found.people.has(records.all[i].parent)
      }
    }

    id = ids[at] else continue

    // Everyone in a loop is a parent in it, and the records are sorted by parent.
    edit found = loops.get_or_insert(id, Loop {})
    if found.people.last() != record.parent { found.people.push(record.parent) }
    found.records.push(record)
  }

  prove every a: Text {
    every b: Text {
      (any _, found in loops { found.people.has(a) and found.people.has(b) })
        == (is_ancestor(records, a, b) and is_ancestor(records, b, a))
    }
  } by {
    are_parents_in_one_loop(records, ids, a, b)
  }

  loops.values()
}

// Says which loop each record is in, if any.
fn loop_ids(records: Records) -> List<Size?> {
  claim are_loop_ids(records, result)

  everyone = People.of(records)
  links = records.all.map(r => (Int(everyone.number(r.parent)), Int(everyone.number(r.child))))
  leader_of = reachability.leaders(everyone.count(), links)
  proof numbers_stand_for_names(records, everyone, links)
  prove every link in links { leads(links, link.0, link.1) } by {
    reachability.extends(links, link.0, link.0, link.1)
  }

  links.map(((parent, child)) => if leader_of[parent] == leader_of[child] {
    leader_of[parent]
  } else {
    none
  })
}

pub fn Loop.summary(self) -> Text {
  if @people is [one] { return "{written(one)} is their own ancestor" }
  "{@people.map(name => written(name)).join(", ")} are their own ancestors"
}

pub fn Loop.details(self) -> Text {
  var text = "{@summary()}:\n"
  for record in @records {
    text.add("  {written(record.parent)} is a parent of {written(record.child)}\n")
  }

  text
}

// A name that could be taken for several goes in quotes, as it does in a rule.
fn written(name: Str) -> Text {
  if name.has(',') or name.has('"') { names.quoted(name) } else { name }
}
