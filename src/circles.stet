// Refuses rules in which a relation depends on its own absence. No order of evaluation could
// complete such a relation before its `not` is judged.
import ./cycles
import ./failures { Mistake }
import ./syntax { Rule }

// Each pair is a relation, and one that's in a condition of one of its rules.
fn dependencies(rules: [Rule]) -> List<(Text, Text)> {
  rules.flat_map(rule => rule.atoms().map(atom => (rule.head.relation, atom.relation)))
}

// `relations` has to have all that the rules mention.
pub fn refuse(relations: [Text], rules: [Rule]) {
  links = dependencies(rules).map(((from, to)) => (number(relations, from), number(relations, to)))
  leader_of = cycles.leaders(relations.size, links)
  for rule in rules {
    for denial in rule.denials {
      head = number(relations, rule.head.relation)
      denied = number(relations, denial.atom.relation)
      if leader_of[head] == leader_of[denied] {
        fail mistake(
          denial.line,
          relations,
          cycles.shortest_chain(relations.size, links, denied, head),
        )
      }
    }
  }
}

fn number(relations: [Text], relation: Text) -> Int {
  relations.find(relation) else panic("every relation has been checked")
}

// The chain leads from the denied relation back to the one whose rule denies it.
fn mistake(line: Int, relations: [Text], chain: [Int]) -> Mistake {
  names = chain.map(at => relations[at])
  head = names[names.size - 1]
  circle = "{head} denies {names.join(", which depends on ")}"
  Mistake { message: "line {line}: {head} depends on its own absence: {circle}" }
}
