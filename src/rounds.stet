// Works out one round of evaluation. A round only adds files, so until its progress has been saved,
// the round before it is still whole.
import ./inputs { Inputs }
import ./joins
import ./merge { Merge }
import ./people { Person }
import ./plan { Layout }
import ./progress { Index, Progress }
import ./rules
import ./runs { Run, Workspace }
import ./sorter { Sorter }

// `derived` counts every fact that the round came up with, including repeats and known ones.
pub data Round { progress: Progress, derived: Int = 0, new_facts: Int = 0 }

// Round 0 takes in the records, and the facts that the rules state.
pub fn first(edit space: Workspace, inputs: Inputs) -> Round {
  claim if succeeds { result.progress.fingerprint == inputs.fingerprint }

  indexes = Map.of(inputs.plan.layouts, layout => (layout, Index {}))
  var round = Round { progress: Progress { fingerprint: inputs.fingerprint, round: 0, indexes } }
  for relation, width in inputs.rules.widths {
    var found = Sorter.new(width)
    each_given_fact(inputs, relation, fact => {
      found.push(edit space, fact)
      round.derived += 1
    })

    round.add_facts(edit space, Layout.main(relation, width), found)
  }

  round
}

pub fn next(edit space: Workspace, inputs: Inputs, before: Progress) -> Round {
  claim if succeeds { result.progress.fingerprint == before.fingerprint }
  claim if succeeds { result.progress.round == before.round + 1 }

  var round = Round { progress: Progress { ..before, round: before.round + 1 } }
  for relation, width in inputs.rules.widths {
    var found = Sorter.new(width)
    for join in inputs.plan.joins {
      if join.relation == relation {
        round.derived += joins.run(edit space, before, join, edit found)
      }
    }

    round.add_facts(edit space, Layout.main(relation, width), found)
  }

  round
}

fn each_given_fact<E>(inputs: Inputs, relation: Str, visit: fn([Person]) fails E) {
  people = inputs.people
  if relation == rules.parent {
    for record in inputs.records.all {
      visit([people.number(record.parent), people.number(record.child)])
    }
  }

  for rule in inputs.rules.all {
    if rule.head.relation == relation and rule.body.is_empty() {
      visit(rule.head.terms.map(term => {
        :name(name) = term else panic("a rule with no conditions has only names")
        people.number(name)
      }))
    }
  }
}

// In each of a relation's indexes, what was new becomes old, and what's found and unknown is new.
fn Round.add_facts(edit self, edit space: Workspace, main: Layout, take found: Sorter) {
  claim @progress.fingerprint == old @progress.fingerprint
  claim @progress.round == old @progress.round

  fresh = write_unknown(edit space, found, @progress.runs(main, :either))
  if fresh is some(run) { @new_facts += run.rows }
  for layout in @progress.indexes.keys() {
    if layout.relation != main.relation { continue }
    older = compact(edit space, @progress.runs(layout, :either))
    newest = if layout != main and fresh is some(run) {
      write_reordered(edit space, run, layout.columns)
    } else {
      fresh
    }

    @progress.indexes[layout] = Index { older, newest }
  }
}

// Writes the rows that none of the known runs has. Dropping the rest is what makes a loop end.
fn write_unknown(edit space: Workspace, take found: Sorter, known_runs: [Run]) -> Run? {
  if found.is_empty() { return none }
  var known = Merge.of(space, known_runs), writer = space.writer(found.width)
  found.finish(edit space).each(row => if not known.has(row) { writer.push(row) })
  writer.finish()
}

fn write_reordered(edit space: Workspace, run: Run, columns: [Size]) -> Run? {
  var sorter = Sorter.new(run.width), reordered = List.filled(run.width, Person(0))
  Merge.of(space, [run]).each_in_order([], row => {
    for at, column in columns { reordered[at] = row[column] }
    sorter.push(edit space, reordered)
  })

  write_unknown(edit space, sorter, [])
}

// Merges an index's latest runs, so that it doesn't gain a file in every round.
fn compact(edit space: Workspace, take all: List<Run>) -> List<Run> {
  start = merge_start(all.map(run => run.rows))
  if all.size - start < 2 { return all }

  latest = all.split_off(start)
  var writer = space.writer(latest[0].width)
  Merge.of(space, latest).each_in_order([], row => writer.push(row))
  all.push(writer.finish() else panic("an index has no empty runs"))
  all
}

// Returns where the runs that should be merged into one begin. Each run then has over twice the
// rows of the next, so an index of n facts has about log n files.
fn merge_start(sizes: [Size]) -> Size {
  claim result <= sizes.size
  claim result == 0 or sizes[result - 1] > 2 * sizes[result..].sum()

  var start = sizes.size, merged = 0
  while start > 0 and (start == sizes.size or sizes[start - 1] <= 2 * merged) {
    start -= 1
    merged += sizes[start]
  }

  start
}
