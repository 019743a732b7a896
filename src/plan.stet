// Turns rules into the joins that each round runs, and lists the indexes that those read.
//
// A rule gets one join for each atom of its body, which begins with that atom's new facts. A denied
// atom gets a step, but begins no join. join_order.stet orders a join's atoms, indexing.stet picks
// the index that each is looked up in, and steps.stet works out the rest of each step.
import ./indexing
import ./join_order
import ./people { People, Person }
import ./rules { Rules }
import ./stages { Stages }
import ./steps { Step, StepPlanner }
import ./syntax { Rule }

part plan_spec

// An index has all of a relation's facts, with their columns in this order.
pub data Layout { relation: Text, columns: List<Size> }

// Every relation has a main index, which has the columns in the order that they're written.
pub fn Layout.main(relation: Str, width: Size) -> Layout {
  Layout { relation, columns: List.filled_by(width, column => column) }
}

// A fact is new if the previous round found it.
pub table Age | takes_old: Bool | takes_new: Bool {
  older       | true            | false
  newest      | false           | true
  either      | true            | true
}

// Which facts an atom reads, in the join that begins with the atom at `new_at`.
fn age_of(at: Size, new_at: Size) -> Age {
  if at < new_at { :older } else if at == new_at { :newest } else { :either }
}

// `seed` is the first step's only input row. The last step's output rows are facts of `relation`.
// Its rule waits until the stage `start`.
pub data Join { relation: Text, start: Size, seed: List<Person>, steps: List<Step> }

pub data Plan { layouts: List<Layout>, joins: List<Join>, stages: Stages }

pub fn Plan.of(rules: Rules, people: People) -> Plan {
  claim result.is_for(rules)

  var layouts = rules.widths.map((relation, width) => Layout.main(relation, width))
  var joins = List<Join>()
  stages = Stages.of(rules)
  for number, rule in rules.all {
    invariant every done in rules.all[..number] {
      has_joins(joins, stages, rules, done, done.body.size)
    }

    invariant are_from_rules(joins, stages, rules)

    for new_at in 0..rule.body.size {
      // The earlier rules keep their joins. Without this, the proof takes a long search.
      invariant every done in rules.all[..number] {
        has_joins(joins, stages, rules, done, done.body.size)
      }

      // This rule has the joins that begin at its earlier atoms.
      invariant has_joins(joins, stages, rules, rule, new_at)
        and are_from_rules(joins, stages, rules)

      if not can_match(rules, rule, new_at) { continue }
      join = plan_join(rules, rule, new_at, stages, people)
      for step in join.steps { layouts.push_unique(step.layout) }
      joins.push(join)
    }
  }

  Plan { layouts, joins, stages }
}

// The joins that follow up new facts in this stage. The rest are waiting, or have found all that
// they can.
pub fn Plan.joins_in(self, stage: Size) -> List<Join> {
  @joins.filter(join => join.start <= stage <= @stages.end_of(join.relation))
}

// The join for the first round of a rule that has waited, which tries all the facts. Any of the
// rule's joins would do, and has its indexes. Had the rule not waited, a relation that was still
// small would have kept its joins short, so this takes the one that begins with the fewest facts.
pub fn opening_join(
  rules: Rules,
  rule: Rule,
  stages: Stages,
  people: People,
  count: fn(Layout) -> Int,
) -> Join {
  proved require rules.all.has(rule) and stages.suit(rule)
  claim result.opens(rule) and result.may_run_in(stages.start_of(rule), stages, rules)

  firsts = List.filled_by(rule.body.size, at => Size(at)).filter(at => can_match(rules, rule, at))
  first = firsts.min_by(at => count(Layout.main(rule.body[at].relation, rule.body[at].terms.size)))
    else panic("a rule that has conditions has a join")
  join = plan_join(rules, rule, first, stages, people)
  Join { ..join, steps: join.steps.map(step => Step { ..step, age: :either }) }
}

// A relation that nothing derives is only new in round 1, when no fact is old and only the given
// ones exist. Leaving out the joins that can't match then saves keeping indexes for them.
fn can_match(rules: Rules, rule: Rule, new_at: Int) -> Bool {
  rules.is_derived(rule.body[new_at].relation)
    or (new_at == 0 and rule.body.all(atom => rules.has_given_facts(atom.relation)))
}

fn plan_join(rules: Rules, rule: Rule, new_at: Size, stages: Stages, people: People) -> Join {
  proved require new_at < rule.body.size
  claim is_join_of(result, stages, rule, new_at)

  order = join_order.beginning_at(rule, new_at)
  var planner = StepPlanner.new(rule, order[0].atom, people), steps = List<Step>()
  seed = planner.seed()
  for at, literal in order {
    columns = if at == 0 {
      indexing.first_columns(rules, rule, new_at)
    } else {
      indexing.lookup_columns(literal.atom, planner.input)
    }

    age: Age = if literal.is_denied { :either } else { age_of(literal.place, new_at) }
    steps.push(planner.next_step(literal, columns, age, order[at + 1..]))
  }

  Join { relation: rule.head.relation, start: stages.start_of(rule), seed, steps }
}
