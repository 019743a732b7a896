// The steps of a join. Each takes rows of the people found so far, looks each row up in one index,
// checks what it can, and passes on just the people who are still needed.
import ./indexing { is_known, key_columns }
import ./join_order { Literal }
import ./people { People, Person }
import ./plan { Age, Layout }
import ./syntax { Atom, Rule, Term }

// Where a step finds a person: in the plan itself, in the row that it took, or in the fact.
pub type Source = person(Person) | input(Size) | fact(Size)

// What a column of a step's input rows or facts stands for. A variable that appears only once in
// its rule is `anyone`.
pub type Slot = person(Person) | variable(Text) | anyone

pub data Check { left: Source, right: Source, are_same: Bool }

// A fact matches an input row if their first `key_size` people are the same, and the checks pass.
// A denied step passes on just the rows whose key no fact has, and has no checks.
pub data Step {
  place: ProofOnly<Size>,  // Its atom's place in the rule's body, or else among its denials.
  is_denied: Bool,
  layout: Layout,
  age: Age,
  input: List<Slot>,
  fact: List<Slot>,
  key_size: Size,
  checks: List<Check>,
  output: List<Source>,
  wanted: List<Slot>,  // Whom the conclusion and the later steps' checks need.
}

// Facts that have the same first `used_size` people are alike, since the step looks no further.
pub fn Step.used_size(self) -> Size {
  sources = @checks.flat_map(check => [check.left, check.right]) + @output
  sources.filter_map(source => if source is :fact(column) { column + 1 } else { none }).max()
    else @key_size
}

// Whether the step needs nobody from a fact, and so only asks whether there is one.
pub fn Step.only_asks(self) -> Bool { @used_size() == @key_size }

// The variables that this step is the first to find.
pub fn Step.found(self) -> List<Slot> { @fact[@key_size..].filter(slot => slot is :variable(_)) }

// A row can't be empty, so one that has nobody to pass on holds this, which nothing reads.
pub const placeholder: Person = 0

// Plans the steps of one of a rule's joins, in order.
pub type StepPlanner {
  rule: read Rule,
  people: read People,
  lone_variables: List<Text>,
  pub readonly input: List<Term>,  // What the next step's input rows hold.
  unchecked: List<(Term, Term)>,   // The differences that no step has checked yet.
}

pub fn StepPlanner.new(rule: Rule, first: Atom, people: People) -> StepPlanner {
  StepPlanner {
    rule,
    people,
    lone_variables: rule.lone_variables(),
    input: input_terms(first, [], []),
    unchecked: rule.differences,
  }
}

// The first step's only input row. Ask for this before any step is planned.
pub fn StepPlanner.seed(self) -> List<Person> {
  @input.map(term => if term is :name(name) { @people.number(name) } else { placeholder })
}

// The step reads the index that has these columns, and the `later` atoms are joined after it.
pub fn StepPlanner.next_step(
  edit self,
  literal: Literal,
  columns: [Size],
  age: Age,
  later: [Literal],
) -> Step {
  claim result.place == literal.place and result.is_denied == literal.is_denied
  claim result.layout.relation == literal.atom.relation and result.age == age

  fact = columns.map(column => literal.atom.terms[column])
  key_size = key_columns(literal.atom, @input).size
  checks = check_repeated_variables(fact, key_size) + @check_differences(fact)
  wanted = copy @rule.head.terms + @unchecked.flat_map(((left, right)) => [left, right])
  output = if later.first() is some(next) {
    input_terms(next.atom, @input + fact, wanted + later.flat_map(other => other.atom.terms))
  } else {
    copy @rule.head.terms
  }

  step = Step {
    place: proof_only(literal.place),
    is_denied: literal.is_denied,
    layout: Layout { relation: literal.atom.relation, columns },
    age,
    input: @input.map(term => @slot(term)),
    fact: fact.map(term => @slot(term)),
    key_size,
    checks,
    output: output.map(term => @source(term, fact)),
    wanted: wanted.map(term => @slot(term)),
  }

  @input = output
  step
}

// What a step's input rows hold: the atom's key, and then the other variables that are needed.
fn input_terms(atom: Atom, known: [Term], needed: [Term]) -> List<Term> {
  var terms = key_columns(atom, known).map(column => atom.terms[column])
  for term in known {
    if term is :variable(_) and needed.has(term) { terms.push_unique(term) }
  }

  if terms.is_empty() { [:anyone] } else { terms }
}

// A variable that first appears twice in one atom has to be the same person both times.
fn check_repeated_variables(fact: [Term], key_size: Size) -> List<Check> {
  var checks = List<Check>()
  for column in key_size..fact.size {
    if fact[column] is :variable(_) and fact[..column].find(fact[column]) is some(first) {
      checks.push(Check { left: :fact(first), right: :fact(column), are_same: true })
    }
  }

  checks
}

// Each difference is checked by the first step that knows both its sides.
fn StepPlanner.check_differences(edit self, fact: [Term]) -> List<Check> {
  known = @input + fact
  var checks = List<Check>()
  for (left, right) in replace(edit @unchecked, []) {
    if is_known(left, known) and is_known(right, known) {
      checks.push(Check { left: @source(left, fact), right: @source(right, fact), are_same: false })
    } else {
      @unchecked.push((left, right))
    }
  }

  checks
}

fn StepPlanner.slot(self, term: Term) -> Slot {
  match term {
    :name(name) => :person(@people.number(name))
    :variable(variable) if not @lone_variables.has(variable) => :variable(variable)
    :variable(_) | :anyone => :anyone
  }
}

fn StepPlanner.source(self, term: Term, fact: [Term]) -> Source {
  match term {
    :name(name) => :person(@people.number(name))
    :anyone => :person(placeholder)
    :variable(_) => {
      if @input.find(term) is some(column) { return :input(column) }
      :fact(fact.find(term) else panic("a rule's variables are all found by its atoms"))
    }
  }
}
