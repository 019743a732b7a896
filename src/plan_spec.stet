// What a plan has to be, in the terms that the claims in plan.stet and rounds.stet use. None of
// this runs, and it's kept apart from the planner so that one slip can't change both.
part of plan

// No join that could match is left out: some join tries each combination that has a new fact.
pub spec fn Plan.is_for(self, rules: Rules) -> Bool {
  are_from_rules(@joins, @stages, rules) and every rule in rules.all {
    @stages.suit(rule) and every is_new: List<Bool> {
      if can_occur(rules, rule, is_new) and is_new.find(true) is some(first) {
        tries(is_new, first) and any join in @joins { is_join_of(join, @stages, rule, first) }
      }
    }
  }
}

// Whether a round could meet such a combination of facts. Round 1 has only the given facts, which
// are all new. After that, a fact is only new if a rule derived it. rounds.stet claims both.
spec fn can_occur(rules: Rules, rule: Rule, is_new: [Bool]) -> Bool {
  is_new.size == rule.body.size
    and ((every at, atom in rule.body { is_new[at] and rules.gives(atom.relation) })
      or every at, atom in rule.body {
        if is_new[at] { rules.derives(atom.relation) }
      })
}

// Whether the join that begins at `new_at` reads a combination of facts, one for each atom.
spec fn tries(is_new: [Bool], new_at: Size) -> Bool {
  every at in 0..is_new.size {
    if is_new[at] { age_of(at, new_at).takes_new } else { age_of(at, new_at).takes_old }
  }
}

// Of a rule's joins, only the one that begins at a combination's first new fact tries it. So a
// combination is tried once if it has a new fact, and otherwise not at all.
pub proof fn each_new_combination_is_tried_once(is_new: [Bool], new_at: Size) {
  require new_at < is_new.size
  claim tries(is_new, new_at) == (is_new.find(true) == new_at)
}

// Whether this is the rule's join that begins at `new_at`.
spec fn is_join_of(join: Join, stages: Stages, rule: Rule, new_at: Size) -> Bool {
  join.relation == rule.head.relation
    and join.start == stages.start_of(rule)
    and denies_only(join.steps, rule)
    and has_step_for_each_atom(join.steps, rule, new_at)
}

spec fn has_step_for_each_atom(steps: [Step], rule: Rule, new_at: Size) -> Bool {
  opaque

  steps.size == rule.body.size + rule.denials.size
    and (every at in 0..rule.body.size { joins_atom(steps, rule, at, age_of(at, new_at)) })
    and every at in 0..rule.denials.size { judges_denial(steps, rule, at) }
}

// Whether each denied step looks at all the facts of a relation that the rule denies.
spec fn denies_only(steps: [Step], rule: Rule) -> Bool {
  every step in steps {
    if step.is_denied {
      step.age is :either
        and any denial in rule.denials { denial.atom.relation == step.layout.relation }
    }
  }
}

// Whether some step joins this atom of the rule's body, and reads its facts of this age.
spec fn joins_atom(steps: [Step], rule: Rule, at: Size, age: Age) -> Bool {
  at < rule.body.size and any step in steps {
    not step.is_denied
      and step.place == at
      and step.layout.relation == rule.body[at].relation
      and step.age == age
  }
}

// Whether some step judges this one of the rule's denials, on all the facts.
spec fn judges_denial(steps: [Step], rule: Rule, at: Size) -> Bool {
  at < rule.denials.size and any step in steps {
    step.is_denied
      and step.place == at
      and step.layout.relation == rule.denials[at].atom.relation
      and step.age is :either
  }
}

// Whether the rule has each join that could match, of those that begin at its first `count` atoms.
spec fn has_joins(joins: [Join], stages: Stages, rules: Rules, rule: Rule, count: Size) -> Bool {
  count <= rule.body.size and every new_at in 0..count {
    if rules.derives(rule.body[new_at].relation)
        or (new_at == 0 and every atom in rule.body { rules.gives(atom.relation) }) {
      any join in joins { is_join_of(join, stages, rule, new_at) }
    }
  }
}

spec fn are_from_rules(joins: [Join], stages: Stages, rules: Rules) -> Bool {
  every join in joins {
    any rule in rules.all {
      any new_at in 0..rule.body.size { is_join_of(join, stages, rule, new_at) }
    }
  }
}

// Whether the join only denies relations that were complete before this stage, and doesn't add to
// one of those.
pub spec fn Join.may_run_in(self, stage: Size, stages: Stages, rules: Rules) -> Bool {
  rules.derives(@relation) and stages.end_of(@relation) >= stage and every step in @steps {
    if step.is_denied {
      stages.end_of(step.layout.relation) < stage and step.age is :either
    }
  }
}

// Whether some join tries each combination that has a new fact, for each rule that has begun. A
// complete relation has no new facts, as rounds.stet claims.
pub spec fn follow_up(joins: [Join], stage: Size, stages: Stages, rules: Rules) -> Bool {
  every rule in rules.all {
    every is_new: List<Bool> {
      if stages.start_of(rule) <= stage
          and can_occur(rules, rule, is_new)
          and is_new.find(true) is some(first)
          and stages.end_of(rule.body[first].relation) >= stage {
        any join in joins { is_join_of(join, stages, rule, first) }
      }
    }
  }
}

// Whether the join has one step for each of the rule's atoms, which reads all of its facts.
pub spec fn Join.opens(self, rule: Rule) -> Bool {
  @relation == rule.head.relation
    and @steps.size == rule.body.size + rule.denials.size
    and (every at in 0..rule.body.size { joins_atom(@steps, rule, at, :either) })
    and every at in 0..rule.denials.size { judges_denial(@steps, rule, at) }
}

pub spec fn Layout.is_main(self) -> Bool {
  every at, column in @columns { column == at }
}
