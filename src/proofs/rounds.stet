// A lemma for the proof that rounds run out.
part of rounds

proof fn room_shrinks(before: Progress, after: Progress, people: Size) {
  require after.indexes.keys() == before.indexes.keys()
  require every layout, was in before.indexes {
    after.old_facts(layout) == was.all().sum(run => run.rows)
  }

  require every layout, index in before.indexes {
    index.newest?.rows != 0
      and index.all().sum(run => run.rows) <= people.power(layout.columns.size)
  }

  claim 0 <= after.room(people) <= before.room(people)
  claim if not before.ends_stage() { after.room(people) < before.room(people) }
}
