// Makes up dynasties and rules, and works out their facts in the slowest and plainest way: by
// trying every person for every variable, round after round. It calls nothing of the engine's.
import random { Rng }

pub const names: List<Text> = ["Ann", "Bo", "Cy", "Di"]
const variables: List<Text> = ["x", "y", "z", "w"]

pub table Relation | width: Size {
  parent           | 2
  solo             | 1
  duo              | 2
  pair             | 2
  trio             | 3
}

// A term is a variable, a name or _.
pub data Pattern { relation: Relation, terms: List<Text> }

pub data Clause {
  head: Pattern,
  body: List<Pattern>,
  differences: List<(Text, Text)>,
  denied: List<Pattern> = [],
}

pub type Fact = (Relation, List<Text>)

fn pick(edit rng: Rng, choices: [Text]) -> Text { choices[rng.below(choices.size)] }

pub fn random_record(edit rng: Rng) -> (Text, Text) {
  (pick(edit rng, names), pick(edit rng, names))
}

// Usually one of the variables, if there are any.
fn random_term(edit rng: Rng, among: [Text]) -> Text {
  if among.is_empty() or rng.below(8) == 0 { pick(edit rng, names) } else { pick(edit rng, among) }
}

pub fn random_pattern(edit rng: Rng, relation: Relation) -> Pattern {
  terms = List.filled_by(relation.width, _ => random_term(edit rng, variables + ["_"]))
  Pattern { relation, terms }
}

fn random_clause(edit rng: Rng, relation: Relation, usable: [Relation]) -> Clause {
  body_size = [0, 1, 1, 1, 2, 2, 2, 3][rng.below(8)]
  clause_of_size(edit rng, relation, usable, body_size)
}

fn clause_of_size(
  edit rng: Rng,
  relation: Relation,
  usable: [Relation],
  body_size: Size,
) -> Clause {
  body = List.filled_by(body_size, _ => {
    used = if rng.below(3) == 0 { Relation.parent } else { usable[rng.below(usable.size)] }
    random_pattern(edit rng, used)
  })

  bound = variables.filter(variable => body.any(pattern => pattern.terms.has(variable)))
  head = Pattern {
    relation,
    terms: List.filled_by(relation.width, _ => random_term(edit rng, bound)),
  }

  differences = List.filled_by(if body.is_empty() { 0 } else { rng.below(5) / 2 }, _ => {
    (random_term(edit rng, bound), random_term(edit rng, bound))
  })

  Clause { head, body, differences: differences.filter(((left, right)) => left != right) }
}

pub fn random_clauses(edit rng: Rng) -> List<Clause> {
  Relation.all[1..].flat_map(relation => {
    List.filled_by(1 + rng.below(3), _ => random_clause(edit rng, relation, Relation.all))
  })
}

// `duo` grows for several rounds, `solo` and `pair` hold of a few people, and one long rule for
// `trio` joins them. No other rule could make up for an answer that it missed.
pub fn clauses_with_long_rule(edit rng: Rng) -> List<Clause> {
  duo = Pattern { relation: :duo, terms: ["x", "y"] }
  var clauses: List<Clause> = [
    Clause { head: duo, body: [Pattern { ..duo, relation: :parent }], differences: [] },
    Clause {
      head: Pattern { ..duo, terms: ["x", "z"] },
      body: [duo, Pattern { relation: :parent, terms: ["y", "z"] }],
      differences: [],
    },
  ]

  for relation in [Relation.solo, :solo, :pair, :pair, :pair, :pair] {
    body_size = rng.below(4) / 3
    clauses.push(clause_of_size(edit rng, relation, [:duo], body_size))
  }

  body_size = 2 + rng.below(4)
  var long = clause_of_size(edit rng, :trio, [:solo, :duo, :duo, :pair], body_size)
  if rng.below(4) == 0 { long.deny_one_of(edit rng, [:parent, :solo, :pair]) }
  clauses + [long]
}

// Has the clause deny one of these relations too, unless it only states a fact.
pub fn Clause.deny_one_of(edit self, edit rng: Rng, relations: [Relation]) {
  if @body.is_empty() { return }
  bound = variables.filter(variable => @body.any(pattern => pattern.terms.has(variable)))
  relation = relations[rng.below(relations.size)]
  terms = List.filled_by(relation.width, _ => random_term(edit rng, bound + bound + ["_"]))
  @denied.push(Pattern { relation, terms })
}

// Each relation gets a rank, and only denies those of a lower one, so there's no circle.
pub fn random_clauses_with_not(edit rng: Rng) -> List<Clause> {
  ranks = Relation.all.map(relation => if relation is :parent { 0 } else { 1 + rng.below(4) })
  var clauses = List<Clause>()
  for relation in Relation.all[1..] {
    rank = ranks[Int(relation)]
    for _ in 0..=rng.below(3) {
      var clause =
        random_clause(edit rng, relation, Relation.all.filter(r => ranks[Int(r)] <= rank))
      for _ in 0..[0, 1, 1, 2][rng.below(4)] {
        clause.deny_one_of(edit rng, Relation.all.filter(r => ranks[Int(r)] < rank))
      }

      clauses.push(clause)
    }
  }

  clauses
}

// The relation itself, and all that its rules mention, directly or through other rules.
pub fn needed_by(relation: Relation, clauses: [Clause]) -> List<Relation> {
  var needed: List<Relation> = [relation]
  for _ in Relation.all {
    for clause in clauses {
      if not needed.has(clause.head.relation) { continue }
      for pattern in clause.body + clause.denied { needed.push_unique(pattern.relation) }
    }
  }

  needed
}

// How many records and rules a rename changes.
pub fn count_naming(name: Text, records: [(Text, Text)], clauses: [Clause]) -> (Int, Int) {
  in_records = Set.of(records).count(((parent, child)) => name == parent or name == child)
  in_rules = clauses.count(clause => {
    ([clause.head] + clause.body + clause.denied).any(pattern => pattern.terms.has(name))
      or clause.differences.any(((left, right)) => name == left or name == right)
  })

  (in_records, in_rules)
}

// The variables that are written just once in a rule's text, in the order that they're written.
pub fn written_once(rule: Str) -> List<Text> {
  words = rule.split_in(ascii_set(" \n(),.")).map(word => copy word)
  words.filter(word => variables.has(word) and words.count(other => other == word) == 1)
}

fn written(term: Text) -> Text {
  if names.has(term) { "\"{term}\"" } else { term }
}

pub fn Pattern.written(self) -> Text {
  "{@relation.name}({@terms.map(term => written(term)).join(", ")})"
}

pub fn Clause.written(self) -> Text { @written_with(@conditions()) }

// The same rule, with its conditions written in any order.
pub fn Clause.shuffled(self, edit rng: Rng) -> Text {
  var conditions = @conditions()
  rng.shuffle(edit conditions)
  @written_with(conditions)
}

fn Clause.conditions(self) -> List<Text> {
  @body.map(pattern => pattern.written())
    + @denied.map(pattern => "not {pattern.written()}")
    + @differences.map(((left, right)) => "{written(left)} != {written(right)}")
}

fn Clause.written_with(self, conditions: [Text]) -> Text {
  if conditions.is_empty() { return "{@head.written()}." }
  "{@head.written()} if {conditions.join(" and ")}."
}

// An assignment is a number whose digits say who each variable is.
const assignments = names.size.pow(variables.size)

fn value_of(term: Text, assignment: Int) -> Str {
  place = variables.find(term) else return term
  names[assignment / names.size.pow(place) % names.size]
}

fn fits(pattern: Pattern, assignment: Int, fact: Fact) -> Bool {
  fact.0 == pattern.relation
    and every at, term in pattern.terms { term == "_" or value_of(term, assignment) == fact.1[at] }
}

fn conclusions(clause: Clause, known: Set<Fact>) -> List<Fact> {
  var found = List<Fact>()
  for assignment in 0..assignments {
    if clause.body.all(pattern => known.any(fact => fits(pattern, assignment, fact)))
        and not clause.denied.any(pattern => known.any(fact => fits(pattern, assignment, fact)))
        and clause.differences.all(((a, b)) => value_of(a, assignment) != value_of(b, assignment)) {
      found.push((clause.head.relation, clause.head.terms.map(t => copy value_of(t, assignment))))
    }
  }

  found
}

// If no rule has a `not`, `new_facts` has a count for each round after round 0.
pub data Outcome { facts: Set<Fact>, new_facts: List<Int> }

pub fn solve(records: [(Text, Text)], clauses: [Clause]) -> Outcome {
  var facts = Set<Fact>(), new_facts = List<Int>()
  for (parent, child) in records { facts.add((:parent, [parent, child])) }
  for clause in clauses { facts.extend(conclusions(clause, Set())) }
  var waiting = copy clauses, active = List<Clause>()
  while not waiting.is_empty() {
    // The active clauses have found all that they can, so only a waiting one can add to a relation.
    ready = waiting.filter(clause => clause.denied.all(pattern => {
      not waiting.any(other => needed_by(pattern.relation, clauses).has(other.head.relation))
    }))

    if ready.is_empty() { panic("the clauses have a circle") }
    waiting.retain(clause => not ready.has(clause))
    active += ready
    var size_before = 0
    while facts.size > size_before {
      size_before = facts.size
      facts.extend(active.flat_map(clause => conclusions(clause, facts)))
      new_facts.push(facts.size - size_before)
    }
  }

  Outcome { facts, new_facts }
}

// What a query should print.
pub fn Outcome.answers(self, query: Pattern) -> Text {
  matching = @facts.filter(fact => any n in 0..assignments { fits(query, n, fact) })
  matching.map(fact => "{fact.1.join(",")}\n").sorted().join("")
}
