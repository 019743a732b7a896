type Someone = a | b | c | d | e | f

fn records_of(links: [(Someone, Someone)]) -> Records {
  var records = Records.new()
  records.add(links.map(((parent, child)) => Record { parent: parent.name, child: child.name }))
  records
}

// Whether a chain of one or more links leads from one person to the other.
fn leads_to(links: [(Someone, Someone)], from: Someone, to: Someone) -> Bool {
  var reached = links.filter(link => link.0 == from).map(link => link.1)
  for _ in Someone.all {
    for (parent, child) in links {
      if reached.has(parent) { reached.push_unique(child) }
    }
  }

  reached.has(to)
}

test "people share a loop exactly if each is the other's ancestor" (
  links: List<(Someone, Someone)>,
) {
  found = find(records_of(links))
  expect found.all(l => l.people == Set.of(l.people).keys().sorted() and l.records.is_sorted())
  expect found.map(l => l.people).is_sorted()
  for x in Someone.all {
    for y in Someone.all {
      are_looped = leads_to(links, x, y) and leads_to(links, y, x)
      expect found.count(l => l.people.has(x.name) and l.people.has(y.name)) == Int(are_looped)

      record = Record { parent: x.name, child: y.name }
      expect found.any(l => l.records.has(record)) == (are_looped and links.has((x, y)))
    }
  }
}

test "someone between two loops is in neither" {
  found = find(records_of([(:e, :d), (:d, :e), (:a, :a), (:a, :b), (:b, :d), (:e, :f)]))
  expect found.map(l => l.people) == [["a"], ["d", "e"]]
}

test "cousins who have a child together aren't a loop" {
  expect find(records_of([(:a, :b), (:a, :c), (:b, :d), (:c, :e), (:d, :f), (:e, :f)])).is_empty()
}

table Piece | text: Str {
  letter    | "A"
  comma     | ","
  gap       | ", "
  quote     | `"`
}

// Reads a list as a person would: a comma and a space end a name, unless they're inside quotes.
fn read_names(list: Str) -> List<Text> {
  var names = List<Text>(), unfinished = ""
  for part in list.split_text(", ") {
    unfinished.add(part)
    if unfinished.count(`"`) % 2 == 1 {
      unfinished.add(", ")
      continue
    }

    name = replace(edit unfinished, "")
    names.push(if name.starts_with(`"`) { name[1..name.size - 1].replace(`""`, `"`) } else { name })
  }

  names
}

test "a summary says exactly who is in the loop" (first: List<Piece>, others: List<List<Piece>>) {
  people = ([first] + others).map(name => name.map(piece => piece.text).join("") + "z")
  ending = if others.is_empty() { " is their own ancestor" } else { " are their own ancestors" }
  summary = Loop { people }.summary()
  expect summary.ends_with(ending) and read_names(summary.trim_suffix(ending)) == people
}
