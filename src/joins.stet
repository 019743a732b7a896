// Runs one join of a plan. Each step's input is sorted by its key, so a step reads its index from
// front to back, skipping what it doesn't need, and holds nothing in memory but its sort buffers.
import ./merge { Merge }
import ./people { Person }
import ./plan { Join, Source, Step }
import ./progress { Progress }
import ./runs { Workspace }
import ./sorter { SortedRows, Sorter }

// Adds the facts that the join derives to `found`, and returns how many, counting repeats.
pub fn run(edit space: Workspace, progress: Progress, join: Join, edit found: Sorter) -> Int {
  if join.steps.any(
    step => not step.is_denied and progress.runs(step.layout, step.age).is_empty()
  ) {
    return 0
  }

  last = join.steps.size - 1
  var input = SortedRows.in_memory(join.seed, join.seed.size)
  for step in join.steps[..last] {
    var output = Sorter.new(step.output.size)
    _ = run_step(edit space, progress, step, input, edit output)
    input = output.finish(edit space)
  }

  run_step(edit space, progress, join.steps[last], input, edit found)
}

fn run_step(
  edit space: Workspace,
  progress: Progress,
  step: Step,
  take input: SortedRows,
  edit output: Sorter,
) -> Int {
  var facts = Merge.of(space, progress.runs(step.layout, step.age))
  var joined = List.filled(step.output.size, Person(0)), count = 0
  if step.used_size() == step.key_size {
    input.each(row => {
      if facts.has(row[..step.key_size]) == step.is_denied { return }
      if not passes_checks(step, row, []) { return }
      for column, source in step.output { joined[column] = look_up(source, row, []) }
      output.push(edit space, joined)
      count += 1
    })

    return count
  }

  var repeats = Repeats.of(space, progress, step)
  input.each(row => {
    repeats.previous.clear()
    facts.each_match(row[..step.key_size], fact => {
      if repeats.has(fact) or not passes_checks(step, row, fact) { return }
      for column, source in step.output { joined[column] = look_up(source, row, fact) }
      output.push(edit space, joined)
      count += 1
    })
  })

  count
}

// Facts that are alike lead to the same conclusions, so a step needs only one of them. If a new
// fact is like an old one, that has been joined with the other old facts in earlier rounds, and the
// rule's other joins take it to the new ones.
type Repeats { used_size: Size, older: Merge, previous: List<Person> = [] }

fn Repeats.of(space: Workspace, progress: Progress, step: Step) -> Repeats {
  used_size = step.used_size()
  needs_older = step.age is :newest and used_size < step.layout.columns.size
  older = if needs_older { progress.runs(step.layout, :older) } else { [] }
  Repeats { used_size, older: Merge.of(space, older) }
}

fn Repeats.has(edit self, fact: [Person]) -> Bool {
  if @used_size == fact.size { return false }
  used = fact[..@used_size]
  if used == @previous { return true }
  @previous.clear()
  @previous.extend(used)
  @older.has(used)
}

fn passes_checks(step: Step, row: [Person], fact: [Person]) -> Bool {
  step.checks.all(check => {
    (look_up(check.left, row, fact) == look_up(check.right, row, fact)) == check.are_same
  })
}

fn look_up(source: Source, row: [Person], fact: [Person]) -> Person {
  match source {
    :person(person) => person
    :input(column) => row[column]
    :fact(column) => fact[column]
  }
}
