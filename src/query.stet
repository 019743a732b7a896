// Picks out the facts that match a query, from an evaluation that has finished.
import ./evaluation { Evaluation }
import ./merge { Merge }
import ./people { Person }
import ./plan { Layout }
import ./syntax { Atom }

// What one column of a fact has to hold.
type Filter = anyone | person(Person) | same_as(column: Size)

// The files are already open, so answers stay whole even if the store changes while they're read.
pub type Answers { facts: Merge = Merge.empty(), filters: List<Filter> = [] }

// The query has to have passed `Rules.check_atom`.
pub fn Answers.open(evaluation: Evaluation, query: Atom) -> Answers {
  proved require every _, index in evaluation.progress.indexes { index.newest is none }

  // No rule is still waiting.
  proved require every rule in evaluation.inputs.rules.all {
    evaluation.inputs.plan.stages.start_of(rule) <= evaluation.progress.stage
  }

  var filters = List<Filter>()
  for column, term in query.terms {
    filters.push(match term {
      :name(name) => :person(evaluation.inputs.people.find(name) else return Answers {})
      :variable(_) if query.terms[..column].find(term) is some(first) => :same_as(first)
      :variable(_) | :anyone => :anyone
    })
  }

  runs = evaluation.progress.runs(Layout.main(query.relation, query.terms.size), :either)
  Answers { facts: Merge.of(evaluation.space, runs), filters }
}

// Visits the matching facts in the order of their people's names.
pub fn Answers.each<E>(take self, visit: fn([Person]) fails E) {
  // The names that a query begins with are looked up, and the rest takes a scan.
  var key = List<Person>()
  while @filters.get(key.size) is some(:person(person)) { key.push(person) }
  (take @facts).each_in_order(key, fact => if matches(fact, @filters) { visit(fact) })
}

fn matches(fact: [Person], filters: [Filter]) -> Bool {
  for column, filter in filters {
    passes = match filter {
      :anyone => true
      :person(person) => fact[column] == person
      :same_as(other) => fact[column] == fact[other]
    }

    if not passes { return false }
  }

  true
}
