// The state of an evaluation between two rounds, which is all that it needs to go on.
import bytes { Bytes }
import ./inputs { Fingerprint }
import ./plan { Age, Layout }
import ./runs { Run, total_rows }

// No two of an index's runs share a fact. `newest` has those that the latest round found.
pub data Index { older: List<Run> = [], newest: Run? = none }

pub spec fn Index.all(self) -> [Run] {
  if @newest is some(run) { @older + [run] } else { @older }
}

pub fn Index.runs(self, age: Age) -> List<Run> {
  claim match age {
    :older => result == @older
    :newest => result == @all()[@older.size..]
    :either => result == @all()
  }

  var runs = if age.takes_old { copy @older } else { [] }
  if age.takes_new and @newest is some(run) { runs.push(run) }
  runs
}

pub data Progress {
  fingerprint: Fingerprint,  // Of the inputs that these facts were derived from.
  round: Size,               // Round 0 only takes in the given facts.
  indexes: Map<Layout, Index>,
}

pub Progress is Bytes { is_saved = true }

pub fn Progress.runs(self, layout: Layout, age: Age) -> List<Run> {
  index = @indexes.get(layout) else panic("the same inputs always need the same indexes")
  index.runs(age)
}

pub fn Progress.all_runs(self) -> List<Run> {
  claim every _, index in @indexes {
    index.older.all(run => result.has(run)) and (index.newest is not some(run) or result.has(run))
  }

  @indexes.values().flat_map(index => index.runs(:either))
}

pub fn Progress.count(self, layout: Layout, age: Age) -> Int { total_rows(@runs(layout, age)) }

// Evaluation is over once a round has found nothing new.
pub fn Progress.is_finished(self) -> Bool { @indexes.all((_, index) => index.newest is none) }

pub spec fn Progress.old_facts(self, layout: Layout) -> Int {
  if @indexes.get(layout) is some(index) { index.older.sum(run => run.rows) } else { 0 }
}

// How many more facts could become old, if this many people were all related in every way.
pub spec fn Progress.room(self, people: Size) -> Int {
  @indexes.keys().sum(layout => people.power(layout.columns.size) - @old_facts(layout))
}

// Whether no newest run is empty, and there are enough people for an index's facts to all differ.
pub fn Progress.is_possible(self, people: Size) -> Bool {
  claim if result {
    every layout, index in @indexes {
      index.newest?.rows != 0
        and index.all().sum(run => run.rows) <= people.power(layout.columns.size)
    }
  }

  for layout, index in @indexes {
    if index.newest?.rows == 0 { return false }
    facts = total_rows(index.runs(:either))
    if people.checked_pow(layout.columns.size) is some(most) and facts > most { return false }
  }

  true
}

pub fn Progress.summary(self) -> Text {
  if @is_finished() { "finished in round {@round}" } else { "unfinished after round {@round}" }
}
