// Finds the facts that a step has to join with a row, leaving out those that could add nothing.
import ./merge { Merge }
import ./people { Person }
import ./progress { Progress }
import ./runs { Workspace }
import ./sieve { Filter }
import ./steps { Step }

pub type Matches {
  facts: Merge,
  filter: Filter,
  repeats: Repeats,
  width: Size,
  max_kept: Size,

  // Rows often share a key, so as many as fit of the latest key's matches are kept, end to end.
  key: List<Person> = [],
  kept: List<Person> = [],
  has_kept_all: Bool = false,
}

pub fn Matches.of(
  space: Workspace,
  progress: Progress,
  step: Step,
  take filter: Filter,
  max_kept: Size,
) -> Matches {
  facts = Merge.of(space, progress.runs(step.layout, step.age))
  repeats = Repeats.of(space, progress, step)
  Matches { facts, filter, repeats, width: step.fact.size, max_kept }
}

// Visits the key's matches until `visit` returns false. No key may sort before an earlier one.
pub fn Matches.each<E>(edit self, key: [Person], visit: fn([Person]) -> Bool fails E) {
  if key != @key {
    @key.clear()
    @key.extend(key)
    @kept.clear()
    @has_kept_all = false
  }

  for fact in @kept.chunks(@width) {
    if not visit(fact) { return }
  }

  if @has_kept_all { return }
  visited = @kept.size / @width
  var count = 0, wants_more = true
  @repeats.previous.clear()
  @facts.each_match(key, fact => {
    if not @filter.passes(fact) or @repeats.has(fact) { return }
    count += 1
    if count <= visited { return }
    if count <= @max_kept { @kept.extend(fact) }
    if wants_more { wants_more = visit(fact) }
  })

  @has_kept_all = count <= @max_kept
}

// Facts that are alike lead to the same conclusions, so a step needs only one of them. If a new
// fact is like an old one, that has been joined with the other old facts in earlier rounds, and the
// rule's other joins take it to the new ones.
type Repeats { used_size: Size, older: Merge, previous: List<Person> = [] }

fn Repeats.of(space: Workspace, progress: Progress, step: Step) -> Repeats {
  used_size = step.used_size()
  needs_older = step.age is :newest and used_size < step.fact.size
  older = if needs_older { progress.runs(step.layout, :older) } else { [] }
  Repeats { used_size, older: Merge.of(space, older) }
}

fn Repeats.has(edit self, fact: [Person]) -> Bool {
  if @used_size == fact.size { return false }
  used = fact[..@used_size]
  if used == @previous { return true }
  @previous.clear()
  @previous.extend(used)
  @older.has(used)
}
