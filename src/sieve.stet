// Lets a step of a join drop the people whom a later step would turn down, before it multiplies
// them by its rows. It holds one bit for each person and variable, however many facts there are.
import bitset { BitSet }
import ./merge { Merge }
import ./people { Person }
import ./plan { Slot, Step }
import ./progress { Progress }
import ./runs { Workspace }

// Who each variable could still be. One that isn't listed could be anyone.
pub type Sieve { candidates: Map<Text, BitSet> = Map() }

pub fn Sieve.new() -> Sieve { Sieve {} }

// Keeps just the candidates who are in a fact that this step could match.
pub fn Sieve.narrow(edit self, space: Workspace, progress: Progress, step: Step) {
  require not step.is_denied

  filter = @filter(step.fact)
  var seen = step.fact.map(_ => BitSet.new())
  var facts = Merge.of(space, progress.runs(step.layout, step.age))
  facts.each_match([], fact => if filter.passes(fact) {
    for column, person in fact { seen[column].add(person) }
  })

  for column, slot in step.fact {
    if slot is :variable(variable) { @candidates[variable] = seen[column] }
  }
}

// Who may be in some of a row's columns.
pub type Filter { allowed: List<(Size, BitSet)> }

pub fn Sieve.filter(self, slots: [Slot]) -> Filter {
  var allowed = List<(Size, BitSet)>()
  for column, slot in slots {
    match slot {
      :person(person) => allowed.push((column, BitSet.of([person])))
      :variable(variable) => if @candidates.get(variable) is some(people) {
        allowed.push((column, people))
      }
      :anyone => {}
    }
  }

  Filter { allowed }
}

pub fn Filter.passes(self, row: [Person]) -> Bool {
  @allowed.all(((column, people)) => people.has(row[column]))
}
