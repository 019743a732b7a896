// Runs one join of a plan. Each step's input is sorted by its key, so a step reads its index from
// front to back, skipping what it doesn't need, and holds only its buffers and a sieve in memory.
import ./matches { Matches }
import ./merge { Merge }
import ./people { Person }
import ./plan { Join }
import ./progress { Progress }
import ./runs { Workspace }
import ./sieve { Sieve }
import ./sorter { SortedRows, Sorter }
import ./steps { Source, Step }

// The sieve reads this many facts in less time than a row takes to be sorted and looked up. Keeping
// within that means that a sieve which drops nobody never costs much.
const facts_per_row = 4

// Adds the facts that the join derives to `found`, and returns how many, counting repeats.
pub fn run(edit space: Workspace, progress: Progress, join: Join, edit found: Sorter) -> Int {
  sizes = join.steps.map(step => progress.count(step.layout, step.age))
  for at, step in join.steps {
    if not step.is_denied and sizes[at] == 0 { return 0 }
  }

  // The sieve hasn't read these steps' facts. The smallest come first, to sift the others.
  var unread = List
    .filled_by(join.steps.size, at => at)
    .filter(at => not join.steps[at].is_denied)
    .sorted_by(at => sizes[at])
  var sieve = Sieve.new(join.steps)
  var input = SortedRows.in_memory(join.seed, join.seed.size), rows = 1
  for at, step in join.steps {
    // A step that only asks multiplies nothing, so it's not worth reading more for.
    affordable = if step.only_asks() { 0 } else { rows * facts_per_row }
    unread.retain(later => later > at)
    while not unread.is_empty() and sizes[unread[0]] <= affordable {
      sieve.narrow(space, progress, unread.remove(0))
    }

    lookup = Lookup { step, sieve, rows, is_one_match_enough: sieve.is_one_match_enough(at) }
    if at == join.steps.size - 1 { return lookup.run(edit space, progress, input, edit found) }

    var output = Sorter.new(step.output.size)
    rows = lookup.run(edit space, progress, input, edit output)
    input = output.finish(edit space)
  }

  panic("a join has a last step")
}

// A step as it's taken in this round, with at most this many input rows.
type Lookup { step: read Step, sieve: read Sieve, rows: Int, is_one_match_enough: Bool }

// Returns how many rows it added to the output.
fn Lookup.run(
  self,
  edit space: Workspace,
  progress: Progress,
  take input: SortedRows,
  edit output: Sorter,
) -> Int {
  if @step.only_asks() {
    @filter_rows(edit space, progress, input, edit output)
  } else {
    @extend_rows(edit space, progress, input, edit output)
  }
}

// Passes on each row whose key some fact has or, if the step is denied, whose key none has.
fn Lookup.filter_rows(
  self,
  edit space: Workspace,
  progress: Progress,
  take input: SortedRows,
  edit output: Sorter,
) -> Int {
  (step, row_filter) = (@step, @sieve.filter(@step.input))
  var facts = Merge.of(space, progress.runs(step.layout, step.age)), emitter = Emitter.of(step)
  input.each(row => {
    if not row_filter.passes(row) or not passes_checks(step, row, []) { return }
    if facts.has(row[..step.key_size]) == step.is_denied { return }
    emitter.emit(row, [], edit space, edit output)
  })

  emitter.count
}

// Passes on each row once for each fact that matches it, with the people whom that fact adds.
fn Lookup.extend_rows(
  self,
  edit space: Workspace,
  progress: Progress,
  take input: SortedRows,
  edit output: Sorter,
) -> Int {
  // A key's matches are only kept for the next row with that key. A single row, such as the seed,
  // has no next one, so copying its matches would waste time and a buffer.
  max_kept = if @rows > 1 { space.buffer_rows } else { 0 }
  (step, row_filter) = (@step, @sieve.filter(@step.input))
  var facts = Matches.of(space, progress, step, @sieve.filter(step.fact), max_kept)
  var emitter = Emitter.of(step)
  input.each(row => if row_filter.passes(row) {
    facts.each(row[..step.key_size], fact => {
      if not passes_checks(step, row, fact) { return true }
      emitter.emit(row, fact, edit space, edit output)
      not @is_one_match_enough
    })
  })

  emitter.count
}

// Makes a step's output rows, and counts them. Each is built in `joined`, to save allocating it.
type Emitter { sources: [Source], joined: List<Person>, count: Int = 0 }

fn Emitter.of(step: Step) -> Emitter {
  Emitter { sources: step.output, joined: List.filled(step.output.size, 0) }
}

fn Emitter.emit(
  edit self,
  row: [Person],
  fact: [Person],
  edit space: Workspace,
  edit output: Sorter,
) {
  for column, source in @sources { @joined[column] = look_up(source, row, fact) }
  output.push(edit space, @joined)
  @count += 1
}

fn passes_checks(step: Step, row: [Person], fact: [Person]) -> Bool {
  step.checks.all(check => {
    (look_up(check.left, row, fact) == look_up(check.right, row, fact)) == check.are_same
  })
}

fn look_up(source: Source, row: [Person], fact: [Person]) -> Person {
  match source {
    :person(person) => person
    :input(column) => row[column]
    :fact(column) => fact[column]
  }
}
