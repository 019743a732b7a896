import random
import ./records { Records }
import ./steps { Check, placeholder }

fn plan_of(text: Str) -> Plan {
  parsed = Rules.parse(text)
  Plan.of(parsed, People.of(Records.new(), parsed.names()))
}

fn outline(join: Join) -> Text {
  join.steps.map(s => "{s.age.name} {s.layout.relation}{s.layout.columns}").join(", ")
}

test "each atom that can be new begins a join" {
  plan = plan_of("up(a, d) if parent(a, d). up(a, d) if up(a, m) and up(m, d).")
  expect plan.joins.map(join => outline(join)) == [
    "newest parent[0, 1]",
    "newest up[0, 1], either up[0, 1]",
    "newest up[0, 1], older up[1, 0]",
  ]
}

test "a join that could never match needs no index" {
  plan = plan_of("up(a, d) if parent(a, d). up(a, d) if up(a, m) and parent(m, d).")
  expect plan.layouts == [Layout.main("parent", 2), Layout.main("up", 2)]
}

test "atoms that share a variable are joined first" {
  plan = plan_of("far(a, d) if parent(a, b) and parent(c, d) and parent(b, c).")
  expect plan.joins.flat_map(join => join.steps.map(step => step.key_size)) == [0, 1, 1]
}

fn relations_joined(conditions: Str) -> List<Text> {
  plan = plan_of(`royal("Al"). house("Al", "Tudor"). r(a) if ` + conditions + ".")
  plan.joins[0].steps.map(step => step.layout.relation)
}

test "a check goes before parent, and parent before any other lookup" {
  expect relations_joined("royal(a) and house(a, h) and parent(a, c) and royal(a)")
    == ["royal", "royal", "parent", "house"]
}

test "parent has no priority until one of its people has been found" {
  expect relations_joined("royal(a) and royal(k) and parent(k, c)") == ["royal", "royal", "parent"]
}

test "a denial is judged as soon as its variables are known, wherever it's written" {
  var conditions: List<Text> = ["royal(a)", "parent(a, c)", "parent(c, g)"]
  conditions.insert(each(0..4), "not house(c, _)")
  expect relations_joined(conditions.join(" and ")) == ["royal", "parent", "house", "parent"]
}

test "a step checks what it can, and passes on only who is needed" {
  plan = plan_of(`odd(y, "Bo") if parent(x, x) and parent(y, _) and y != "Al".`)
  [Join { steps: [first, second], .. }] = plan.joins else panic("expected one join of two steps")
  expect first.checks == [Check { left: :fact(0), right: :fact(1), are_same: true }]
  expect first.output == [:person(placeholder)]
  expect second.checks == [Check { left: :fact(0), right: :person(0), are_same: false }]
  expect second.output == [:fact(0), :person(1)]
}

// Conditions in any order, which all hang together by their variables, and also hold some names.
fn linked_conditions(edit rng: random.Rng) -> List<Text> {
  var conditions = List.filled_by(2 + rng.below(4), at => {
    var terms = ["v{at + 1}", "v{rng.below(at + 1)}", "_", "_"]
    for edit term in terms {
      if term == "_" and rng.below(2) == 0 { term = `"Ann"` }
    }

    rng.shuffle(edit terms)
    "r({terms.join(", ")})"
  })

  rng.shuffle(edit conditions)
  conditions
}

// A step that looks up names alone gives the same facts for every row, and so multiplies them.
test "if a rule's conditions are linked, each step looks up someone who was found" (seed: u64) {
  var rng = random.new(seed)
  plan = plan_of("r(v0, v0, v0, v0) if {linked_conditions(edit rng).join(" and ")}.")
  for join in plan.joins {
    for at in 1..join.steps.size {
      key = join.steps[at - 1].output[..join.steps[at].key_size]
      expect key.any(source => source is not :person(_))
    }
  }
}
