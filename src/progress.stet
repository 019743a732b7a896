// The state of an evaluation between two rounds, which is all that it needs to go on.
import bytes { Bytes }
import ./inputs { Build, Fingerprint, Inputs }
import ./plan { Age, Layout, Plan }
import ./runs { Run, total_rows }

// No two of an index's runs share a fact. `newest` has those that the latest round found.
pub data Index { older: List<Run> = [], newest: Run? = none }

pub spec fn Index.all(self) -> [Run] {
  if @newest is some(run) { @older + [run] } else { @older }
}

pub fn Index.runs(self, age: Age) -> List<Run> {
  claim match age {
    :older => result == @older
    :newest => result == @all()[@older.size..]
    :either => result == @all()
  }

  var runs = if age.takes_old { copy @older } else { [] }
  if age.takes_new and @newest is some(run) { runs.push(run) }
  runs
}

pub data Progress {
  fingerprint: Fingerprint,  // Of the inputs that these facts were derived from.
  round: Size,               // Round 0 only takes in the given facts.
  indexes: Map<Layout, Index>,
  stage: Size = 0,       // That of the latest round. Rules that start later are waiting.
  build: Build? = none,  // The one that made it. Earlier builds didn't say.
}

pub Progress is Bytes { is_saved = true }

pub table Change   | message: Str {
  program          | "the program has changed"
  records_or_rules | "the records or rules have changed"
}

// Says why the progress is out of date. Whether it is, only the fingerprint decides.
pub fn Progress.what_changed(self, inputs: Inputs) -> Change {
  require @fingerprint != inputs.fingerprint

  if @build == inputs.build { :records_or_rules } else { :program }
}

pub fn Progress.runs(self, layout: Layout, age: Age) -> List<Run> {
  index = @indexes.get(layout) else panic("the same inputs always need the same indexes")
  index.runs(age)
}

pub fn Progress.all_runs(self) -> List<Run> {
  claim every _, index in @indexes {
    index.older.all(run => result.has(run)) and (index.newest is not some(run) or result.has(run))
  }

  @indexes.values().flat_map(index => index.runs(:either))
}

pub fn Progress.count(self, layout: Layout, age: Age) -> Int { total_rows(@runs(layout, age)) }

// A stage is over once a round has found nothing new.
pub fn Progress.ends_stage(self) -> Bool { @indexes.all((_, index) => index.newest is none) }

// The stage of the next round.
pub fn Progress.next_stage(self) -> Size {
  if @ends_stage() { @stage + 1 } else { @stage }
}

pub fn Progress.is_finished(self, plan: Plan) -> Bool {
  @ends_stage() and @stage >= plan.stages.last()
}

pub spec fn Progress.old_facts(self, layout: Layout) -> Int {
  if @indexes.get(layout) is some(index) { index.older.sum(run => run.rows) } else { 0 }
}

// How many more facts could become old, if this many people were all related in every way.
pub spec fn Progress.room(self, people: Size) -> Int {
  @indexes.keys().sum(layout => people.power(layout.columns.size) - @old_facts(layout))
}

// Each round either makes some facts old, or begins a stage.
pub spec fn Progress.work_left(self, inputs: Inputs) -> Int {
  @room(inputs.people.count()) + max(inputs.plan.stages.last() - @stage, 0)
}

// Whether no newest run is empty, and there are enough people for an index's facts to all differ.
pub fn Progress.is_possible(self, people: Size) -> Bool {
  claim if result {
    every layout, index in @indexes {
      index.newest?.rows != 0
        and index.all().sum(run => run.rows) <= people.power(layout.columns.size)
    }
  }

  for layout, index in @indexes {
    if index.newest?.rows == 0 { return false }
    facts = total_rows(index.runs(:either))
    if people.checked_pow(layout.columns.size) is some(most) and facts > most { return false }
  }

  true
}

pub fn Progress.summary(self, plan: Plan) -> Text {
  if @is_finished(plan) { "finished in round {@round}" } else { "unfinished after round {@round}" }
}
