// Turns rules into the joins that each round runs, and lists the indexes that those read.
//
// A rule gets one join for each atom of its body, which begins with that atom's new facts. Each
// step of a join takes rows of the people found so far, looks each row up in one index, and passes
// on just the people who are still needed. A denied atom gets a step, but begins no join.
import ./join_order
import ./people { People, Person }
import ./rules { Rules }
import ./stages { Stages }
import ./syntax { Atom, Rule, Term }

part plan_spec

// An index has all of a relation's facts, with their columns in this order.
pub data Layout { relation: Text, columns: List<Size> }

// Every relation has a main index, which has the columns in the order that they're written.
pub fn Layout.main(relation: Str, width: Size) -> Layout {
  Layout { relation, columns: List.filled_by(width, column => column) }
}

// A fact is new if the previous round found it.
pub table Age | takes_old: Bool | takes_new: Bool {
  older       | true            | false
  newest      | false           | true
  either      | true            | true
}

// Which facts an atom reads, in the join that begins with the atom at `new_at`.
fn age_of(at: Size, new_at: Size) -> Age {
  if at < new_at { :older } else if at == new_at { :newest } else { :either }
}

// Where a step finds a person: in the plan itself, in the row that it took, or in the fact.
pub type Source = person(Person) | input(Size) | fact(Size)

// What a column of a step's input rows or facts stands for. A variable that appears only once in
// its rule is `anyone`.
pub type Slot = person(Person) | variable(Text) | anyone

pub data Check { left: Source, right: Source, are_same: Bool }

// A fact matches an input row if their first `key_size` people are the same, and the checks pass.
// A denied step passes on just the rows whose key no fact has, and has no checks.
pub data Step {
  place: ProofOnly<Size>,  // Its atom's place in the rule's body, or else among its denials.
  is_denied: Bool,
  layout: Layout,
  age: Age,
  input: List<Slot>,
  fact: List<Slot>,
  key_size: Size,
  checks: List<Check>,
  output: List<Source>,
  wanted: List<Slot>,  // Whom the conclusion and the later steps' checks need.
}

// Facts that have the same first `used_size` people are alike, since the step looks no further.
pub fn Step.used_size(self) -> Size {
  sources = @checks.flat_map(check => [check.left, check.right]) + @output
  sources.filter_map(source => if source is :fact(column) { column + 1 } else { none }).max()
    else @key_size
}

// Whether the step needs nobody from a fact, and so only asks whether there is one.
pub fn Step.only_asks(self) -> Bool { @used_size() == @key_size }

// The variables that this step is the first to find.
pub fn Step.found(self) -> List<Slot> { @fact[@key_size..].filter(slot => slot is :variable(_)) }

// `seed` is the first step's only input row. The last step's output rows are facts of `relation`.
// Its rule waits until the stage `start`.
pub data Join { relation: Text, start: Size, seed: List<Person>, steps: List<Step> }

pub data Plan { layouts: List<Layout>, joins: List<Join>, stages: Stages }

pub fn Plan.of(rules: Rules, people: People) -> Plan {
  claim result.is_for(rules)

  var layouts = rules.widths.map((relation, width) => Layout.main(relation, width))
  var joins = List<Join>()
  stages = Stages.of(rules)
  for number, rule in rules.all {
    invariant every done in rules.all[..number] {
      has_joins(joins, stages, rules, done, done.body.size)
    }

    invariant are_from_rules(joins, stages, rules)

    for new_at in 0..rule.body.size {
      invariant every done in rules.all[..number] {
        has_joins(joins, stages, rules, done, done.body.size)
      }

      // This rule has the joins that begin at its earlier atoms.
      invariant has_joins(joins, stages, rules, rule, new_at)
        and are_from_rules(joins, stages, rules)

      if not can_match(rules, rule, new_at) { continue }
      join = plan_join(rules, rule, new_at, stages, people)
      for step in join.steps { layouts.push_unique(step.layout) }
      joins.push(join)
    }
  }

  Plan { layouts, joins, stages }
}

// The joins that follow up new facts in this stage. The rest are waiting, or have found all that
// they can.
pub fn Plan.joins_in(self, stage: Size) -> List<Join> {
  @joins.filter(join => join.start <= stage <= @stages.end_of(join.relation))
}

// The join for the first round of a rule that has waited, which tries all the facts. Any of the
// rule's joins would do, and has its indexes. Had the rule not waited, a relation that was still
// small would have kept its joins short, so this takes the one that begins with the fewest facts.
pub fn opening_join(
  rules: Rules,
  rule: Rule,
  stages: Stages,
  people: People,
  count: fn(Layout) -> Int,
) -> Join {
  proved require rules.all.has(rule) and stages.suit(rule)
  claim result.opens(rule) and result.may_run_in(stages.start_of(rule), stages, rules)

  firsts = List.filled_by(rule.body.size, at => Size(at)).filter(at => can_match(rules, rule, at))
  first = firsts.min_by(at => count(Layout.main(rule.body[at].relation, rule.body[at].terms.size)))
    else panic("a rule that has conditions has a join")
  join = plan_join(rules, rule, first, stages, people)
  Join { ..join, steps: join.steps.map(step => Step { ..step, age: :either }) }
}

// A relation that nothing derives is only new in round 1, when no fact is old and only the given
// ones exist. Leaving out the joins that can't match then saves keeping indexes for them.
fn can_match(rules: Rules, rule: Rule, new_at: Int) -> Bool {
  rules.is_derived(rule.body[new_at].relation)
    or (new_at == 0 and rule.body.all(atom => rules.has_given_facts(atom.relation)))
}

fn plan_join(rules: Rules, rule: Rule, new_at: Size, stages: Stages, people: People) -> Join {
  proved require new_at < rule.body.size
  claim is_join_of(result, stages, rule, new_at)

  order = join_order.beginning_at(rule, new_at)
  lone = rule.lone_variables()

  // These are the differences that no step has checked yet.
  var differences = copy rule.differences
  var steps = List<Step>(), input = input_terms(order[0].atom, [], [])
  seed = input.map(term => if term is :name(name) { people.number(name) } else { placeholder })
  for at, literal in order {
    (atom, later) = (literal.atom, order[at + 1..])
    key = key_columns(atom, input)
    columns = column_order(atom, key, if at == 0 { asked_by(rules, rule, new_at) } else { [] })
    scope = Scope { input, fact: columns.map(column => atom.terms[column]), people, lone }
    checks = scope.repeated_variables(key.size) + scope.take_differences(edit differences)

    wanted = copy rule.head.terms + differences.flat_map(((left, right)) => [left, right])
    output = if later.first() is some(next) {
      needed = wanted + later.flat_map(other => other.atom.terms)
      input_terms(next.atom, scope.input + scope.fact, needed)
    } else {
      rule.head.terms
    }

    steps.push(Step {
      place: proof_only(literal.place),
      is_denied: literal.is_denied,
      layout: Layout { relation: atom.relation, columns },
      age: if literal.is_denied { :either } else { age_of(literal.place, new_at) },
      input: scope.input.map(term => scope.slot(term)),
      fact: scope.fact.map(term => scope.slot(term)),
      key_size: key.size,
      checks,
      output: output.map(term => scope.source(term)),
      wanted: wanted.map(term => scope.slot(term)),
    })

    input = output
  }

  Join { relation: rule.head.relation, start: stages.start_of(rule), seed, steps }
}

fn is_known(term: Term, known: [Term]) -> Bool {
  match term {
    :name(_) => true
    :variable(_) => known.has(term)
    :anyone => false
  }
}

// The columns that an atom can be looked up by.
fn key_columns(atom: Atom, known: [Term]) -> List<Size> {
  List.filled_by(atom.terms.size, c => Size(c)).filter(c => is_known(atom.terms[c], known))
}

fn used_variables(atom: Atom, lone: [Text]) -> List<Term> {
  atom.terms.filter(term => term is :variable(variable) and not lone.has(variable))
}

// The key comes first, and then the preferred columns.
fn column_order(atom: Atom, key: [Size], preferred: [Size]) -> List<Size> {
  List
    .filled_by(atom.terms.size, c => Size(c))
    .sorted_by(c => (not key.has(c), not preferred.has(c)))
}

// If another of the rule's joins only asks whether this atom has a fact, these are the columns that
// it asks by. Its index has to be kept anyway, and has the facts that are alike side by side.
fn asked_by(rules: Rules, rule: Rule, at: Size) -> List<Size> {
  used = used_variables(rule.body[at], rule.lone_variables())
  for other, atom in rule.body {
    if other != at and used.all(term => atom.terms.has(term)) and rules.is_derived(atom.relation) {
      return key_columns(rule.body[at], used)
    }
  }

  []
}

// A row can't be empty, so one that has nobody to pass on holds this, which nothing reads.
const placeholder: Person = 0

// What a step's input rows hold: the atom's key, and then the other variables that are needed.
fn input_terms(atom: Atom, known: [Term], needed: [Term]) -> List<Term> {
  var terms = key_columns(atom, known).map(column => atom.terms[column])
  for term in known {
    if term is :variable(_) and needed.has(term) { terms.push_unique(term) }
  }

  if terms.is_empty() { [:anyone] } else { terms }
}

// What each column of a step's input rows and facts stands for.
type Scope { input: List<Term>, fact: List<Term>, people: read People, lone: [Text] }

fn Scope.slot(self, term: Term) -> Slot {
  match term {
    :name(name) => :person(@people.number(name))
    :variable(variable) => if @lone.has(variable) { :anyone } else { :variable(variable) }
    :anyone => :anyone
  }
}

fn Scope.source(self, term: Term) -> Source {
  match term {
    :name(name) => :person(@people.number(name))
    :anyone => :person(placeholder)
    :variable(_) => {
      if @input.find(term) is some(column) { return :input(column) }
      :fact(@fact.find(term) else panic("a rule's variables are all found by its atoms"))
    }
  }
}

// A variable that first appears twice in one atom has to be the same person both times.
fn Scope.repeated_variables(self, key_size: Size) -> List<Check> {
  var checks = List<Check>()
  for column in key_size..@fact.size {
    if @fact[column] is :variable(_) and @fact[..column].find(@fact[column]) is some(first) {
      checks.push(Check { left: :fact(first), right: :fact(column), are_same: true })
    }
  }

  checks
}

// Takes the differences whose two sides are both known by this step.
fn Scope.take_differences(self, edit differences: List<(Term, Term)>) -> List<Check> {
  known = @input + @fact
  var checks = List<Check>()
  for (left, right) in replace(edit differences, []) {
    if is_known(left, known) and is_known(right, known) {
      checks.push(Check { left: @source(left), right: @source(right), are_same: false })
    } else {
      differences.push((left, right))
    }
  }

  checks
}
