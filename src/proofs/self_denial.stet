// Lemmas that carry what's known of numbered relations over to their names.
part of self_denial

spec fn number_of(relations: [Text], name: Text) -> Int { relations.find(name) else 0 }
spec fn name_of(relations: [Text], at: Int) -> Text { relations.get(at) else "" }

spec fn stands_for(relations: [Text], at: Int, name: Text) -> Bool {
  number_of(relations, name) == at and name_of(relations, at) == name
}

proof fn numbers_stand_for_names(
  relations: [Text],
  named: [(Text, Text)],
  links: [(Int, Int)],
  from: Text,
  to: Text,
) {
  require links.size == named.size
  require every at, link in links {
    stands_for(relations, link.0, named[at].0) and stands_for(relations, link.1, named[at].1)
  }

  require stands_for(relations, number_of(relations, from), from)
  require stands_for(relations, number_of(relations, to), to)
  claim leads(links, number_of(relations, from), number_of(relations, to)) == leads(named, from, to)

  reachability.carries_over(named, links, name => number_of(relations, name), from, to)
  reachability.carries_over(
    links,
    named,
    at => name_of(relations, at),
    number_of(relations, from),
    number_of(relations, to),
  )
}

proof fn are_same_links(links: [(Text, Text)], others: [(Text, Text)], from: Text, to: Text) {
  require every link in links { others.has(link) }
  require every link in others { links.has(link) }
  claim leads(links, from, to) == leads(others, from, to)

  reachability.carries_over(links, others, name => name, from, to)

  // And the other way around.
  reachability.carries_over(others, links, name => name, from, to)
}
