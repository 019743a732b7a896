import random
import ./model { Relation }
import ./rules { Rules }

fn mistake_in(lines: [Str]) -> Text {
  _ = Rules.parse(lines.join("\n")) catch e { return e.message }
  "no mistake"
}

test "a relation can't deny itself, even in a rule that could never match" {
  expect mistake_in(["odd(x) if parent(x, _) and x != x and not odd(x)."])
    == "line 1: odd depends on its own absence: odd denies odd"
}

test "each relation of the circle is named" {
  expect mistake_in([
    "heir(x) if parent(_, x) and not spare(x).",
    "spare(x) if rival(x).",
    "rival(x) if heir(x).",
  ])
    == "line 1: heir depends on its own absence: "
      + "heir denies spare, which depends on rival, which depends on heir"
}

test "the line is that of the first `not` that's on a circle" {
  expect mistake_in([
    "outside(x) if parent(x, _) and not a(x).",
    "a(x) if parent(x, _) and not parent(_, x) and aside(x)",
    "  and not",
    "  b(x).",
    "b(x) if parent(x, _) and not a(x).",
    "aside(x) if a(x).",
  ]) == "line 3: a depends on its own absence: a denies b, which depends on a"
}

test "drawn rules are refused just if a relation depends on its own absence" (seed: u64) {
  var rng = random.new(seed)
  var clauses = model.random_clauses_with_not(edit rng)
  rng.shuffle(edit clauses)
  for _ in 0..rng.below(4) {
    at = rng.below(clauses.size)
    clauses[at].deny_one_of(edit rng, Relation.all)
  }

  first = clauses.find_where(clause => {
    clause.denied.any(
      pattern => model.needed_by(pattern.relation, clauses).has(clause.head.relation)
    )
  })

  message = mistake_in([clauses.map(clause => clause.written()).join("\n")])
  if first is some(at) {
    name = clauses[at].head.relation.name
    expect message.starts_with("line {at + 1}: {name} depends on its own absence: {name} denies ")
    expect message.ends_with(" {name}")
  } else {
    expect message == "no mistake"
  }
}
