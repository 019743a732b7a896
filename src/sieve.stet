// Lets a step of a join drop the people whom a later step would turn down, before it multiplies
// them by its rows. It holds one bit for each person and variable, however many facts there are.
import bitset { BitSet }
import ./merge { Merge }
import ./people { Person }
import ./progress { Progress }
import ./runs { Workspace }
import ./steps { Slot, Step }

pub type Sieve {
  steps: [Step],  // Those of the join.

  // Who each variable could still be. One that isn't listed could be anyone.
  candidates: Map<Text, BitSet> = Map(),
  has_read: List<Bool>,  // For each step, whether its facts have narrowed the candidates.
}

pub fn Sieve.new(steps: [Step]) -> Sieve { Sieve { steps, has_read: steps.map(_ => false) } }

// Keeps just the candidates who are in a fact that the step at `at` could match.
pub fn Sieve.narrow(edit self, space: Workspace, progress: Progress, at: Size) {
  require not @steps[at].is_denied

  step = @steps[at]
  filter = @filter(step.fact)
  var seen = step.fact.map(_ => BitSet.new())
  var facts = Merge.of(space, progress.runs(step.layout, step.age))
  facts.each_match([], fact => if filter.passes(fact) {
    for column, person in fact { seen[column].add(person) }
  })

  for column, slot in step.fact {
    if slot is :variable(variable) { @candidates[variable] = seen[column] }
  }

  @has_read[at] = true
}

// Whether the step at `at` can stop at each row's first match. It can if it makes no difference
// whom that match finds: neither the conclusion nor a later check needs them, and each later step
// that asks about them is sure to accept whoever gets through the sieve.
pub fn Sieve.is_one_match_enough(self, at: Size) -> Bool {
  step = @steps[at]
  step.found().all(variable => {
    not step.wanted.has(variable) and every later in at + 1..@steps.size {
      not @steps[later].fact.has(variable) or @vouches_for(later)
    }
  })
}

// Whether the step is sure to have a fact for every candidate. The sieve keeps people and not
// pairs, so it can only know that of a step about one person. It never reads a denied step.
fn Sieve.vouches_for(self, at: Size) -> Bool {
  @has_read[at] and @steps[at].fact.count(slot => slot is :variable(_)) == 1
}

// Who may be in some of a row's columns.
pub type Filter { allowed: List<(Size, BitSet)> }

pub fn Sieve.filter(self, slots: [Slot]) -> Filter {
  var allowed = List<(Size, BitSet)>()
  for column, slot in slots {
    match slot {
      :person(person) => allowed.push((column, BitSet.of([person])))
      :variable(variable) => if @candidates.get(variable) is some(people) {
        allowed.push((column, people))
      }
      :anyone => {}
    }
  }

  Filter { allowed }
}

pub fn Filter.passes(self, row: [Person]) -> Bool {
  @allowed.all(((column, people)) => people.has(row[column]))
}
