// Refuses rules in which a relation depends on its own absence, by a circle through a `not`. No
// order of evaluation could complete such a relation before its `not` is judged.
import ./failures { Mistake }
import ./reachability { leads }
import ./syntax { Rule }

part proofs/self_denial

// Each pair is a relation, and one that's in a condition of one of its rules.
spec fn links_of(rules: [Rule]) -> [(Text, Text)] {
  rules.flat_map(rule => {
    rule.body.map(atom => (rule.head.relation, atom.relation))
      + rule.denials.map(denial => (rule.head.relation, denial.atom.relation))
  })
}

// Whether the rule denies its own relation, or one that depends on it through any of these rules.
pub spec fn denies_itself(rules: [Rule], rule: Rule) -> Bool {
  any denial in rule.denials {
    leads(links_of(rules), denial.atom.relation, rule.head.relation)
  }
}

// `relations` has to have all that the rules mention.
pub fn refuse(relations: [Text], rules: [Rule]) {
  claim fails == any rule in rules { denies_itself(rules, rule) }

  named = dependencies(rules)
  links = named.map(((from, to)) => (number(relations, from), number(relations, to)))
  leader_of = reachability.leaders(relations.size, links)
  for at, rule in rules {
    invariant every done in rules[..at] { not denies_itself(rules, done) }

    for denial in rule.denials {
      head = number(relations, rule.head.relation)
      denied = number(relations, denial.atom.relation)
      proof numbers_stand_for_names(
        relations, named, links, denial.atom.relation, rule.head.relation,
      )
      proof are_same_links(named, links_of(rules), denial.atom.relation, rule.head.relation)
      prove named.has((rule.head.relation, denial.atom.relation))
      proof reachability.extends(links, head, head, denied)
      if leader_of[head] == leader_of[denied] {
        chain = reachability.shortest_chain(relations.size, links, denied, head)
        fail mistake(denial.line, relations, chain)
      }
    }
  }
}

fn dependencies(rules: [Rule]) -> List<(Text, Text)> {
  claim every link in result { links_of(rules).has(link) }
  claim every link in links_of(rules) { result.has(link) }

  rules.flat_map(rule => rule.atoms().map(atom => (rule.head.relation, atom.relation)))
}

fn number(relations: [Text], relation: Text) -> Int {
  claim stands_for(relations, result, relation)

  relations.find(relation) else panic("every relation has been checked")
}

// The chain leads from the denied relation back to the one whose rule denies it.
fn mistake(line: Int, relations: [Text], chain: [Int]) -> Mistake {
  names = chain.map(at => relations[at])
  head = names[names.size - 1]
  circle = "{head} denies {names.join(", which depends on ")}"
  Mistake { message: "line {line}: {head} depends on its own absence: {circle}" }
}
