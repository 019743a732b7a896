// Works out one round of evaluation. A round only adds files, so until its progress has been saved,
// the round before it is still whole.
import ./inputs { Inputs }
import ./joins
import ./merge { Merge }
import ./people { Person }
import ./plan { Join, Layout }
import ./progress { Index, Progress }
import ./rules
import ./runs { Positive, Run, Workspace, Writer }
import ./sorter { SortedRows, Sorter }
import ./stages { Stages }
import ./syntax { Rule }

part proofs/rounds

// `derived` counts every fact that the round came up with, including repeats and known ones.
pub data Round { progress: Progress, derived: Int = 0, new_facts: Int = 0 }

// Whether these runs have all the facts of the earlier ones. Each of those is either still there,
// or went into a merge that is, and there are as many facts in all.
spec fn carries_on(earlier: [Run], now: [Run]) -> Bool {
  now.sum(run => run.rows) == earlier.sum(run => run.rows) and every run in earlier {
    now.has(run) or any merge_runs(_, parts) returned merged { parts.has(run) and now.has(merged) }
  }
}

spec fn keeps_every_fact(before: Map<Layout, Index>, after: Map<Layout, Index>) -> Bool {
  after.keys() == before.keys() and every layout, was in before {
    after.get(layout) is some(now) and carries_on(was.all(), now.older)
  }
}

// Whether an index's newest run, if any, has only what `write_unknown` found in none of the old
// runs of the relation's main index. It's either that run itself, or a copy in another order.
spec fn has_sifted_news(indexes: Map<Layout, Index>, layout: Layout) -> Bool {
  indexes.get(layout)?.newest is not some(run)
    or any write_unknown(_, _, _, known) returned some(fresh) {
      (any main, index in indexes {
        main.relation == layout.relation and main.is_main() and index.older == known
      }) and is_copy_for(layout, fresh, run)
    }
}

spec fn is_copy_for(layout: Layout, fresh: Run, run: Run) -> Bool {
  run.rows == fresh.rows
    and (run == fresh or write_reordered(run: fresh, columns: layout.columns) returned run)
}

spec fn has_run(join: Join) -> Bool {
  any joins.run(_, _, ran, _) returned _ { identical(ran, join) }
}

spec fn has_only_given_facts(progress: Progress, inputs: Inputs) -> Bool {
  every layout, index in progress.indexes {
    index.older.is_empty() and (index.newest is none or inputs.rules.gives(layout.relation))
  }
}

spec fn can_grow(relation: Text, stage: Size, inputs: Inputs) -> Bool {
  inputs.rules.derives(relation) and inputs.plan.stages.end_of(relation) >= stage
}

spec fn has_only_derived_news(progress: Progress, inputs: Inputs) -> Bool {
  every layout, index in progress.indexes {
    index.newest is none or can_grow(layout.relation, progress.stage, inputs)
  }
}

// Round 0 takes in the records, and the facts that the rules state.
pub fn first(edit space: Workspace, inputs: Inputs) -> Round {
  claim if succeeds { result.progress.fingerprint == inputs.fingerprint }
  claim if succeeds { result.progress.stage == 0 }

  // The plan relies on this to leave out joins.
  claim if succeeds { has_only_given_facts(result.progress, inputs) }

  indexes = Map.of(inputs.plan.layouts, layout => (layout, Index {}))
  var round = Round {
    progress: Progress { fingerprint: inputs.fingerprint, round: 0, indexes, build: inputs.build },
  }

  for relation, width in inputs.rules.widths {
    invariant has_only_given_facts(round.progress, inputs)

    var found = Sorter.new(width)
    each_given_fact(inputs, relation, fact => {
      invariant found.is_empty() or inputs.rules.gives(relation)
      invariant has_only_given_facts(round.progress, inputs)

      found.push(edit space, fact)
      round.derived += 1
    })

    round.add_facts(edit space, Layout.main(relation, width), found)
  }

  round
}

pub fn next(edit space: Workspace, inputs: Inputs, before: Progress) -> Round {
  claim if succeeds { result.progress.fingerprint == before.fingerprint }
  claim if succeeds { result.progress.round == before.round + 1 }

  // A round keeps every fact that was known, as an old one.
  claim if succeeds { keeps_every_fact(before.indexes, result.progress.indexes) }

  // Rounds can't go on forever, since each leaves less room for facts or fewer stages.
  claim if succeeds and not before.is_finished(inputs.plan) {
    0 <= result.progress.work_left(inputs) < before.work_left(inputs)
  }

  // A relation's new facts have been sifted against all of its old ones.
  claim if succeeds {
    every layout, _ in result.progress.indexes { has_sifted_news(result.progress.indexes, layout) }
  }

  // No stage is skipped, and none is left while there are new facts to follow up.
  claim if succeeds {
    result.progress.stage == before.stage + Int(before.ends_stage())
  }

  // A relation never gains a fact once its stage is over. The plan relies on this to leave out
  // joins.
  claim if succeeds { has_only_derived_news(result.progress, inputs) }

  // So no fact has to be taken back, since a `not` is only judged on such a relation.
  claim before joins.run(_, _, join, _) {
    join.may_run_in(before.next_stage(), inputs.plan.stages, inputs.rules)
  }

  // Every join that's due is run, on the facts as the round before left them.
  claim before joins.run(_, progress, _, _) { identical(progress, before) }
  claim if succeeds {
    last due_joins(_, given) returned due
      and identical(given, before)
      and every join in due { has_run(join) }
  }

  if not before.is_possible(inputs.people.count()) { panic("an index has each of its facts once") }
  indexes = age_facts(edit space, before)
  due = due_joins(inputs, before)
  var round = Round {
    progress: Progress { ..before, round: before.round + 1, indexes, stage: before.next_stage() },
  }

  for relation, width in inputs.rules.widths {
    invariant round.progress.stage == before.next_stage()
    invariant keeps_every_fact(before.indexes, round.progress.indexes)
    invariant every layout, _ in round.progress.indexes {
      has_sifted_news(round.progress.indexes, layout)
    }

    invariant has_only_derived_news(round.progress, inputs)
    invariant every join in due { _rest.has(join.relation) or has_run(join) }

    var found = Sorter.new(width)
    for at, join in due {
      invariant found.is_empty() or can_grow(relation, round.progress.stage, inputs)
      invariant every done in due[..at] { done.relation != relation or has_run(done) }

      if join.relation == relation {
        round.derived += joins.run(edit space, before, join, edit found)
      }
    }

    round.add_facts(edit space, Layout.main(relation, width), found)
  }

  proof room_shrinks(before, round.progress, inputs.people.count())
  round
}

// A stage's first round has no new facts to follow up, and only runs the rules that waited for it.
fn due_joins(inputs: Inputs, before: Progress) -> List<Join> {
  claim every join in result {
    join.may_run_in(before.next_stage(), inputs.plan.stages, inputs.rules)
  }

  claim if before.ends_stage() {
    open_all(result, inputs.rules.all, before.stage + 1, inputs.plan.stages)
  } else {
    plan.follow_up(result, before.stage, inputs.plan.stages, inputs.rules)
  }

  (stage, stages) = (before.next_stage(), inputs.plan.stages)
  if not before.ends_stage() { return inputs.plan.joins_in(stage) }

  var due = List<Join>()
  for rule in inputs.rules.all {
    if stages.start_of(rule) != stage { continue }
    due.push(plan.opening_join(inputs.rules, rule, stages, inputs.people, layout => {
      before.count(layout, :either)
    }))
  }

  due
}

spec fn open_all(due: [Join], all: [Rule], stage: Int, stages: Stages) -> Bool {
  every rule in all {
    if stages.start_of(rule) == stage {
      any join in due { join.opens(rule) }
    }
  }
}

fn each_given_fact<E>(inputs: Inputs, relation: Str, visit: fn([Person]) fails E) {
  people = inputs.people
  if relation == rules.parent {
    for record in inputs.records.all {
      visit([people.number(record.parent), people.number(record.child)])
    }
  }

  for rule in inputs.rules.all {
    if rule.head.relation == relation and rule.body.is_empty() {
      visit(rule.head.terms.map(term => {
        :name(name) = term else panic("a rule with no conditions has only names")
        people.number(name)
      }))
    }
  }
}

// What was new becomes old, in every index.
fn age_facts(edit space: Workspace, before: Progress) -> Map<Layout, Index> {
  claim if succeeds { keeps_every_fact(before.indexes, result) }
  claim if succeeds {
    every _, index in result { index.newest is none }
  }

  var aged = copy before.indexes
  for layout, index in before.indexes {
    aged[layout] = Index { older: compact(edit space, index.runs(:either)) }
  }

  aged
}

spec fn has_same_old_facts(before: Map<Layout, Index>, after: Map<Layout, Index>) -> Bool {
  after.keys() == before.keys()
    and every layout, was in before { after.get(layout) is some(now) and now.older == was.older }
}

// What's found and unknown becomes new, in each of a relation's indexes.
fn Round.add_facts(edit self, edit space: Workspace, main: Layout, take found: Sorter) {
  proved require main.is_main()
  claim @progress.fingerprint == old @progress.fingerprint
  claim @progress.round == old @progress.round and @progress.stage == old @progress.stage
  claim has_same_old_facts(old @progress.indexes, @progress.indexes)
  claim every layout, index in @progress.indexes {
    index == (old @progress.indexes)[layout]
      or (layout.relation == main.relation
        and not (old found).is_empty()
        and has_sifted_news(@progress.indexes, layout))
  }

  // No index of the relation goes without the new facts.
  claim if succeeds {
    every write_unknown returned fresh {
      every layout, index in @progress.indexes {
        if layout.relation == main.relation and fresh is some(run) {
          index.newest?.rows == run.rows
        }
      }
    }
  }

  if found.is_empty() { return }
  rows = found.finish(edit space)
  fresh =
    write_unknown(edit space, rows, main.columns.size, @progress.runs(main, :older)) else return
  @new_facts += fresh.rows
  for layout, edit index in @progress.indexes {
    invariant has_same_old_facts(old @progress.indexes, @progress.indexes)
    invariant every other, now in @progress.indexes {
      if _rest.has(other) or other.relation != main.relation {
        now == (old @progress.indexes)[other]
      } else {
        now.newest is some(run) and is_copy_for(other, fresh, run)
      }
    }

    if layout == main {
      index.newest = fresh
    } else if layout.relation == main.relation {
      index.newest = write_reordered(edit space, fresh, layout.columns)
    }
  }
}

// Writes the rows that none of the known runs has. Dropping the rest is what makes a loop end.
fn write_unknown(
  edit space: Workspace,
  take rows: SortedRows,
  width: Positive,
  known_runs: [Run],
) -> Run? {
  claim before Merge.has(known, _) { known.runs() == known_runs }
  claim before Writer.push(_, row) { last Merge.has(_, asked) returned false and asked == row }
  claim if succeeds {
    after Merge.has(_, row) returned false { Writer.push(row: row) called }
  }

  var known = Merge.of(space, known_runs), writer = space.writer(width)
  rows.each(row => if not known.has(row) { writer.push(row) })
  writer.finish()
}

fn write_reordered(edit space: Workspace, run: Run, columns: [Size]) -> Run {
  claim if succeeds { result.rows == run.rows }

  var sorter = Sorter.new(run.width), reordered = List.filled(run.width, Person(0))
  Merge.of(space, [run]).each_in_order([], row => {
    for at, column in columns { reordered[at] = row[column] }
    sorter.push(edit space, reordered)
  })

  rows = sorter.finish(edit space)
  var writer = space.writer(run.width)
  rows.each(row => writer.push(row))
  finish_copy(writer, [run])
}

// Merges an index's latest runs, so that it doesn't gain a file in every round.
fn compact(edit space: Workspace, take all: List<Run>) -> List<Run> {
  claim if succeeds { carries_on(old all, result) }

  start = merge_start(all.map(run => run.rows))
  if all.size - start < 2 { return all }

  latest = all.split_off(start)
  all.push(merge_runs(edit space, latest))
  all
}

fn merge_runs(edit space: Workspace, parts: [Run]) -> Run {
  claim if succeeds { result.rows == parts.sum(run => run.rows) }

  var writer = space.writer(parts[0].width)
  Merge.of(space, parts).each_in_order([], row => writer.push(row))
  finish_copy(writer, parts)
}

// Ends a run that was copied from these. Repeats are dropped on the way, so it would come up short
// if a fact had been lost, or if one that was known had been taken for new.
fn finish_copy(take writer: Writer, originals: [Run]) -> Run {
  written = writer.finish() else panic("an index has no empty runs")
  if written.rows != runs.total_rows(originals) { panic("an index has each of its facts once") }
  written
}

// Returns where the runs that should be merged into one begin. Each run then has over twice the
// rows of the next, so an index of n facts has about log n files.
fn merge_start(sizes: [Size]) -> Size {
  claim result <= sizes.size
  claim result == 0 or sizes[result - 1] > 2 * sizes[result..].sum()

  var start = sizes.size, merged = 0
  while start > 0 and (start == sizes.size or sizes[start - 1] <= 2 * merged) {
    start -= 1
    merged += sizes[start]
  }

  start
}
