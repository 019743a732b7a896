test "every part of the language is read" {
  text = """
    # A comment.
    royal("Al ""the Old"" #1").
    heir(x) if royal(p) and parent(p, x)
      and parent(x, _) and x != " Bo".
    """
  (p, x) = (syntax.Term.variable("p"), syntax.Term.variable("x"))
  expect Rules.parse(text).all == [
    Rule { line: 2, head: Atom { relation: "royal", terms: [:name(`Al "the Old" #1`)] } },
    Rule {
      line: 3,
      head: Atom { relation: "heir", terms: [x] },
      body: [
        Atom { relation: "royal", terms: [p] },
        Atom { relation: "parent", terms: [p, x] },
        Atom { relation: "parent", terms: [x, :anyone] },
      ],
      differences: [(x, :name("Bo"))],
    },
  ]
}

test "a relation can be used before it's defined" {
  expect Rules.parse("a(x) if b(x). b(x) if a(x).") succeeds
}

test "a comment ends at a lone carriage return" {
  expect Rules.parse(
    "up(a, d) if parent(a, d). # And:\rup(a, d) if up(a, m) and up(m, d)."
  ).all.size == 2
}

table Ending | text: Str {
  lf         | "\n"
  cr_lf      | "\r\n"
  cr         | "\r"
}

test "rules and their line numbers are the same however the lines end" (endings: [Ending; 5]) {
  lines = ["# One.", `a("Al"). # Two.`, "b(x) if # Three.", "  a(x).", "c(x) if b(x)."]
  var text = ""
  for at, line in lines { text.add("{line}{endings[at].text}") }
  expect Rules.parse(text).all == Rules.parse(lines.join("\n")).all
}

fn mistake_in(text: Str) -> Text {
  _ = Rules.parse(text) catch e { return e.message }
  "no mistake"
}

test mistake_in {
  ""                                 => "no mistake"
  "a(x) :- parent(x, y)."            => "line 1, column 6: expected `if` or a full stop"
  "a(x) if parent(x, y)"             => "line 1, column 21: expected `and` or a full stop"
  `a("Bo).`                          => "line 1, column 3: this name has no closing quote"
  `a("").`                           => "line 1, column 3: a name can't be blank"
  "a(Bo)."                           => "line 1, column 3: expected a variable in lower case, or a name in double quotes"
  "\na(x) if parnet(x, y)."          => "line 2: no rule defines parnet"
  "a(x) if parent(x)."               => "line 1: parent takes 2 people, but has 1 here"
  `a("A"). a("A", "B").`             => "line 1: a takes 1 person, but has 2 here"
  "a(x, z) if parent(x, y)."         => "line 1: no condition says who z is"
  "a(x) if parent(x, y) and x != z." => "line 1: no condition says who z is"
  "a(_) if parent(x, y)."            => "line 1: _ can't be in a conclusion or beside !="
  `a("A") if "A" != "B".`            => "line 1: a rule needs a condition other than !="
  `parent("A", "B").`                => "line 1: parent comes from the records, so a rule can't define it"
}
