type Someone = a | b | c | d | e | f

fn records_of(links: [(Someone, Someone)]) -> Records {
  var records = Records.new()
  records.add(links.map(((parent, child)) => Record { parent: parent.name, child: child.name }))
  records
}

// Whether a chain of one or more links leads from one person to the other.
fn leads_to(links: [(Someone, Someone)], from: Someone, to: Someone) -> Bool {
  var reached = links.filter(link => link.0 == from).map(link => link.1)
  for _ in Someone.all {
    for (parent, child) in links {
      if reached.has(parent) { reached.push_unique(child) }
    }
  }

  reached.has(to)
}

test "people share a loop exactly if each is the other's ancestor" (
  links: List<(Someone, Someone)>,
) {
  found = find(records_of(links))
  expect found.all(l => l.people == Set.of(l.people).keys().sorted() and l.records.is_sorted())
  expect found.map(l => l.people).is_sorted()
  for x in Someone.all {
    for y in Someone.all {
      are_looped = leads_to(links, x, y) and leads_to(links, y, x)
      expect found.count(l => l.people.has(x.name) and l.people.has(y.name)) == Int(are_looped)

      record = Record { parent: x.name, child: y.name }
      expect found.any(l => l.records.has(record)) == (are_looped and links.has((x, y)))
    }
  }
}

test "someone between two loops is in neither" {
  found = find(records_of([(:e, :d), (:d, :e), (:a, :a), (:a, :b), (:b, :d), (:e, :f)]))
  expect found.map(l => l.people) == [["a"], ["d", "e"]]
}

test "cousins who have a child together aren't a loop" {
  expect find(records_of([(:a, :b), (:a, :c), (:b, :d), (:c, :e), (:d, :f), (:e, :f)])).is_empty()
}
