import io
import random
import system { FakeDisk }
import ./helpers { new_workspace, some_build }
import ./model
import ./records { Record, Records }
import ./rules { Rules }

with Fs, Disk, FileInfo, FileControl = FakeDisk.new()

const linear = "up(a, d) if parent(a, d). up(a, d) if parent(a, m) and up(m, d)."
const doubling = "up(a, d) if parent(a, d). up(a, d) if up(a, m) and up(m, d)."

fn evaluate(links: [(Int, Int)], rules_text: Str, buffer_rows: Positive = 8) -> List<Round> {
  evaluate_named(links.map(((parent, child)) => ("p{parent}", "p{child}")), rules_text, buffer_rows)
}

fn evaluate_named(links: [(Text, Text)], rules_text: Str, buffer_rows: Positive) -> List<Round> {
  var records = Records.new()
  records.add(links.map(((parent, child)) => Record { parent, child }))
  inputs = Inputs.new(some_build, records, Rules.parse(rules_text))
  io.remove_tree("facts")
  var space = new_workspace(buffer_rows)
  var all: List<Round> = [first(edit space, inputs)]
  while not all[all.size - 1].progress.is_finished(inputs.plan) {
    all.push(next(edit space, inputs, all[all.size - 1].progress))
  }

  all
}

fn line_of(people: Size) -> List<(Int, Int)> { List.filled_by(people - 1, n => (n, n + 1)) }

test "a round derives nothing from old facts alone" {
  all = evaluate(line_of(6), linear)
  expect all.map(round => round.new_facts) == [5, 5, 4, 3, 2, 1, 0]
  expect all.all(round => round.derived == round.new_facts)
}

test "two new facts are only combined once" {
  all = evaluate(line_of(10), doubling)
  expect all.map(round => round.new_facts) == [9, 9, 8, 13, 14, 1, 0]

  // The first rule applies to each record, and the second to each choice of three people.
  expect all[1..].sum(round => round.derived) == 9 + 10 * 9 * 8 / 6
}

test "a loop ends when everyone in it is everyone's ancestor" {
  all = evaluate(line_of(5) + [(4, 0)], each(linear, doubling))
  expect all[all.size - 1].progress.count(Layout.main("up", 2), :either) == 5 * 5
}

test "a rule that has waited tries the old facts once, and then only new ones" {
  all = evaluate(line_of(6), """
    {linear}
    down(d, a) if parent(a, d) and not up(d, a).
    down(d, a) if down(d, m) and parent(a, m) and not up(d, a).
    """)
  expect all.map(round => round.new_facts) == [5, 5, 4, 3, 2, 1, 0, 5, 4, 3, 2, 1, 0]
  expect all.all(round => round.derived == round.new_facts)
}

test "a rule without `not` doesn't wait, even if another rule of its relation does" {
  all = evaluate(line_of(4), "{linear} up(a, a) if parent(a, _) and not parent(_, a).")
  expect all.map(round => round.new_facts) == [3, 3, 2, 1, 0, 1, 0]
}

test "with no facts there is only round 0" { expect evaluate([], linear).size == 1 }

test "each of an index's older runs is over twice the size of the next" {
  for round in evaluate(line_of(30), each(linear, doubling)) {
    for _, index in round.progress.indexes {
      for at in 1..index.older.size { expect index.older[at - 1].rows > 2 * index.older[at].rows }
    }
  }
}

// Pairing everyone in the house with everyone else would take 80 KB.
test "two conditions that have only a name in common aren't paired up" {
  Fs.free_bytes = 20_000
  all = evaluate(List.filled_by(100, n => (0, n + 1)), """
    house(c, "Tudor") if parent(_, c).
    up(p, c) if house(p, "Tudor") and house(c, "Tudor") and parent(p, c).
    """)
  expect all.map(round => round.new_facts) == [100, 100, 0]
}

// Person n has the children 2n + 1 and 2n + 2, and they are all of one house.
fn tree_of(people: Size) -> List<(Int, Int)> { List.filled_by(people - 1, n => (n / 2, n + 1)) }

const houses = `house("p0", "Tudor"). house(c, h) if house(p, h) and parent(p, c).`

// Pairing everyone in the house with everyone else would take over 500 KB.
test "two people of one house aren't paired up before their records are looked at" {
  var conditions: List<Text> = ["house(p, h)", "house(c, h)"]
  if each(false, true) { conditions.reverse() }
  conditions.insert(each(0..3), "parent(p, c)")
  Fs.free_bytes = 50_000
  all = evaluate(tree_of(255), "{houses} heir(p, c) if {conditions.join(" and ")}.")
  expect all[all.size - 1].progress.count(Layout.main("heir", 2), :either) == 254
}

// Without its `not`, this rule would only begin to match once `first` had its one fact.
test "a rule that has waited doesn't pair everyone up before it looks at a small relation" {
  Fs.free_bytes = 50_000
  all = evaluate(tree_of(255), """
    {houses}
    first(p) if parent(p, _) and not parent(_, p).
    kin(p, c) if house(p, h) and house(c, h) and first(c) and not first(p).
    """)
  expect all[all.size - 1].progress.count(Layout.main("kin", 2), :either) == 254
}

// A line of two to four people, of whom some are also said to have a house or a title in common.
fn family_conditions(edit rng: random.Rng) -> List<Text> {
  people = 2 + rng.below(3)
  var conditions = List.filled_by(people - 1, n => "parent(v{n}, v{n + 1})")
  for n in 0..people {
    for group in ["house(v{n}, h)", "house(v{n}, \"Tudor\")", "title(v{n}, h, t)"] {
      if rng.below(3) == 0 { conditions.push(group) }
    }
  }

  rng.shuffle(edit conditions)
  conditions
}

// Each such rule has fewer matches than there are people, and so needs no more room than a few
// copies of the records do, whatever order it's written in.
test "people who are linked by their records are never paired up by a group" (seed: u64) {
  set_time_limit(120s)
  var rng = random.new(seed)
  Fs.free_bytes = 100_000
  _ = evaluate(tree_of(255), """
    {houses}
    title(x, h, "Duke") if house(x, h).
    heir(v0, v1) if {family_conditions(edit rng).join(" and ")}.
    """)
}

// Person n is in generation n / width, and has two parents in the one before.
fn dynasty_of(generations: Size, width: Positive) -> List<(Int, Int)> {
  var links = List<(Int, Int)>()
  for child in width..generations * width {
    elders = (child / width - 1) * width
    links.push((child - width, child))
    links.push((elders + (child * 7 + child / width) % width, child))
  }

  links
}

fn final_count(all: [Round], relation: Str, width: Size) -> Int {
  all[all.size - 1].progress.count(Layout.main(relation, width), :either)
}

// Each asks only whether v has a fact, so how many v has should make no difference.
const existence_conditions: List<Text> = [
  "up(v, _)",
  "up(_, v)",
  "up(v, unused)",
  "up(unused, v)",
  "line(v, _, _)",
  "line(_, unused, v)",
  `line(v, "Tudor", _)`,
  `line(_, "Tudor", v)`,
]

test "asking whether someone has a fact never derives more than it does by way of a helper" {
  set_time_limit(120s)
  (asks, other) = (each(existence_conditions), each("up(v, w)", "up(w, v)"))
  conditions = each("{asks} and {other}", "{other} and {asks}")
  (links, common) = (dynasty_of(12, 3), linear + ` line(a, "Tudor", d) if up(a, d).`)
  plain = evaluate(links, "{common} r(v, w) if {conditions}.", 100)
  helped = evaluate(links, "{common} has(v) if {asks}. r(v, w) if {other} and has(v).", 100)
  expect final_count(plain, "r", 2) == final_count(helped, "r", 2)
  expect plain.sum(round => round.derived) <= helped.sum(round => round.derived)
}

// A join reads each fact that it tries, and each row that it can't hold in memory. So this measures
// the work of all its steps, where `derived` only counts the last.
fn blocks_read_for_kin(rules_text: Str) -> (Int, Int) {
  // Person 0 has a hundred children, each of whom has a child and a grandchild.
  links = List.filled_by(300, n => (max(n - 99, 0), n + 1))
  before = Disk.read_at_yielding.calls.size
  all = evaluate(links, rules_text, 32)
  (Disk.read_at_yielding.calls.size - before, final_count(all, "kin", 1))
}

// Ways for a rule to say who x is.
table Heroes | conditions: Str                | rules_text: Str {
  one        | "hero(x)"                      | `hero("p150").`
  several    | "hero(x)"                      | `hero("p150"). hero("p5"). hero("p250").`
  derived    | "hero(x)"                      | `hero(x) if parent("p74", x).`
  many       | "hero(x)"                      | `hero(x) if parent("p0", x).`
  by_name    | `role(x, "hero")`              | `role("p150", "hero"). role("p250", "foe").`
  by_any     | "role(_, x)"                   | `role("hero", "p150"). role("bard", "p150").`
  by_record  | `parent("p74", x)`             | ""
  by_another | "hero(h) and parent(x, h)"     | `hero("p150").`
  by_denial  | "hero(x) and not parent(x, _)" | `hero("p250"). hero("p14").`
}

test "heroes' kin take at most three times the work that they do by way of a helper" {
  set_time_limit(120s)
  heroes = each(Heroes.all)
  var conditions: List<Text> = ["up(a, x)", "up(a, y)"]
  if each(false, true) { conditions.reverse() }
  conditions.insert(each(0..3), heroes.conditions)
  common = "{linear} {heroes.rules_text}"
  (work, answers) = blocks_read_for_kin("{common} kin(y) if {conditions.join(" and ")}.")
  (helped_work, helped_answers) = blocks_read_for_kin("""
    {common}
    forebear(a) if {heroes.conditions} and up(a, x).
    kin(y) if forebear(a) and up(a, y).
    """)
  expect answers == helped_answers
  expect 0 < work <= 3 * helped_work
}

test "what a long rule's joins leave out never costs a round a fact" (seed: u64) {
  set_time_limit(120s)
  var rng = random.new(seed)
  for _ in 0..10 {
    links = List.filled_by(3 + rng.below(4), _ => model.random_record(edit rng))
    clauses = model.clauses_with_long_rule(edit rng)
    rules_text = clauses.map(clause => clause.written()).join("\n")
    all = evaluate_named(links, rules_text, [1, 2, 100][rng.below(3)])
    expected = model.solve(links, clauses)
    expect final_count(all, "trio", 3) == expected.facts.count(fact => fact.0 is :trio)
    if clauses.all(clause => clause.denied.is_empty()) {
      expect all[1..].map(round => round.new_facts) == expected.new_facts
    }
  }
}

// Only the last of p0's nine children will do, and the sieve can't tell that from the others.
test "a lookup goes past its first match if a later step may turn that one down" {
  condition = each("parent(x, _)", "same(x, x)", "both(x, u, u)", "not same(x, \"p0\")")
  all = evaluate(List.filled_by(9, n => (0, n + 1)) + [(9, 99)], """
    first("p0").
    same("p1", "p2"). same("p2", "p1"). same("p1", "p0"). same("p9", "p9").
    both("p1", "p1", "p2"). both("p1", "p2", "p1"). both("p9", "p1", "p1").
    r(a) if first(a) and parent(a, x) and {condition}.
    """)
  expect final_count(all, "r", 1) == 1
}
