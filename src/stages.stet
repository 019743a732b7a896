// Works out how long each rule has to wait.
//
// Evaluation goes through numbered stages, each of which ends with a round that finds nothing new.
// A rule begins in the stage after all that it denies is complete, so one without `not` begins in
// stage 0. A relation is complete once its rules have begun and all that they read is complete.
import ./rules { Rules }
import ./syntax { Rule }

pub type Stages { ends: Map<Text, Size> }

// The relation is complete when this stage ends.
pub fn Stages.end_of(self, relation: Text) -> Size { @ends.get(relation) else 0 }

pub fn Stages.start_of(self, rule: Rule) -> Size {
  rule.denials.map(denial => @end_of(denial.atom.relation) + 1).max() else 0
}

pub fn Stages.last(self) -> Size { @ends.values().max() else 0 }

// Whether the rule begins after all that it denies is complete, and can add nothing to its own
// relation once that is.
pub spec fn Stages.suit(self, rule: Rule) -> Bool {
  start = @start_of(rule)
  end = @end_of(rule.head.relation)
  start <= end <= @last()
    and (start == 0) == rule.denials.is_empty()
    and (every denial in rule.denials { @end_of(denial.atom.relation) < start })
    and every atom in rule.body { @end_of(atom.relation) <= end }
}

// This puts relations off until no rule needs more. It ends because Rules has no circle through a
// `not`, around which they would put each other off forever.
pub fn Stages.of(rules: Rules) -> Stages {
  claim every rule in rules.all { result.suit(rule) }

  var stages = Stages { ends: Map() }
  loop {
    var is_settled = true
    for at, rule in rules.all {
      invariant not is_settled or every done in rules.all[..at] { stages.suit(done) }

      needed = stages.last_needed_by(rule)
      if needed > stages.end_of(rule.head.relation) {
        stages.ends[rule.head.relation] = needed
        is_settled = false
      }
    }

    if is_settled { return stages }
  }
}

// The last stage in which the rule could still derive something.
fn Stages.last_needed_by(self, rule: Rule) -> Size {
  claim if result <= @end_of(rule.head.relation) { @suit(rule) }

  max(@start_of(rule), rule.body.map(atom => @end_of(atom.relation)).max() else 0)
}
