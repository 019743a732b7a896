import ./records { Records }

fn plan_of(text: Str) -> Plan {
  parsed = Rules.parse(text)
  Plan.of(parsed, People.of(Records.new(), parsed.names()))
}

fn outline(join: Join) -> Text {
  join.steps.map(s => "{s.age.name} {s.layout.relation}{s.layout.columns}").join(", ")
}

test "each atom that can be new begins a join" {
  plan = plan_of("up(a, d) if parent(a, d). up(a, d) if up(a, m) and up(m, d).")
  expect plan.joins.map(join => outline(join)) == [
    "newest parent[0, 1]",
    "newest up[0, 1], either up[0, 1]",
    "newest up[0, 1], older up[1, 0]",
  ]
}

test "a join that could never match needs no index" {
  plan = plan_of("up(a, d) if parent(a, d). up(a, d) if up(a, m) and parent(m, d).")
  expect plan.layouts == [Layout.main("parent", 2), Layout.main("up", 2)]
}

test "atoms that share a variable are joined first" {
  plan = plan_of("far(a, d) if parent(a, b) and parent(c, d) and parent(b, c).")
  expect plan.joins.flat_map(join => join.steps.map(step => step.key_size)) == [0, 1, 1]
}

test "a step checks what it can, and passes on only who is needed" {
  plan = plan_of(`odd(y, "Bo") if parent(x, x) and parent(y, _) and y != "Al".`)
  [Join { steps: [first, second], .. }] = plan.joins else panic("expected one join of two steps")
  expect first.checks == [Check { left: :fact(0), right: :fact(1), are_same: true }]
  expect first.output == [:person(placeholder)]
  expect second.checks == [Check { left: :fact(0), right: :person(0), are_same: false }]
  expect second.output == [:fact(0), :person(1)]
}
