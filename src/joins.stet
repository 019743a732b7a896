// Runs one join of a plan. Each step's input is sorted by its key, so a step reads its index from
// front to back, skipping what it doesn't need, and holds nothing in memory but its sort buffers.
import ./merge { Merge }
import ./people { Person }
import ./plan { Join, Source, Step }
import ./progress { Progress }
import ./runs { Workspace }
import ./sorter { SortedRows, Sorter }

// Adds the facts that the join derives to `found`, and returns how many, counting repeats.
pub fn run(edit space: Workspace, progress: Progress, join: Join, edit found: Sorter) -> Int {
  if join.steps.any(
    step => not step.is_denied and progress.runs(step.layout, step.age).is_empty()
  ) {
    return 0
  }

  last = join.steps.size - 1
  var input = SortedRows.in_memory(join.seed, join.seed.size)
  for step in join.steps[..last] {
    var output = Sorter.new(step.output.size)
    _ = run_step(edit space, progress, step, input, edit output)
    input = output.finish(edit space)
  }

  run_step(edit space, progress, join.steps[last], input, edit found)
}

fn run_step(
  edit space: Workspace,
  progress: Progress,
  step: Step,
  take input: SortedRows,
  edit output: Sorter,
) -> Int {
  var facts = Merge.of(space, progress.runs(step.layout, step.age))
  var joined = List.filled(step.output.size, Person(0)), count = 0
  if step.is_denied {
    input.each(row => if not facts.has(row[..step.key_size]) {
      for column, source in step.output { joined[column] = look_up(source, row, []) }
      output.push(edit space, joined)
      count += 1
    })

    return count
  }

  input.each(row => facts.each_match(row[..step.key_size], fact => {
    if not passes_checks(step, row, fact) { return }
    for column, source in step.output { joined[column] = look_up(source, row, fact) }
    output.push(edit space, joined)
    count += 1
  }))

  count
}

fn passes_checks(step: Step, row: [Person], fact: [Person]) -> Bool {
  step.checks.all(check => {
    (look_up(check.left, row, fact) == look_up(check.right, row, fact)) == check.are_same
  })
}

fn look_up(source: Source, row: [Person], fact: [Person]) -> Person {
  match source {
    :person(person) => person
    :input(column) => row[column]
    :fact(column) => fact[column]
  }
}
