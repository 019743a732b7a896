import ./names

test "every part of the language is read" {
  text = """
    # A comment.
    royal("Al ""the Old"" #1").
    heir(x) if royal(p) and parent(p, x)
      and parent(x, _) and x != " Bo".
    """
  (p, x) = (syntax.Term.variable("p"), syntax.Term.variable("x"))
  expect Rules.parse(text).all == [
    Rule { line: 2, head: Atom { relation: "royal", terms: [:name(`Al "the Old" #1`)] } },
    Rule {
      line: 3,
      head: Atom { relation: "heir", terms: [x] },
      body: [
        Atom { relation: "royal", terms: [p] },
        Atom { relation: "parent", terms: [p, x] },
        Atom { relation: "parent", terms: [x, :anyone] },
      ],
      differences: [(x, :name("Bo"))],
    },
  ]
}

test "a relation can be used before it's defined" {
  expect Rules.parse("a(x) if b(x). b(x) if a(x).") succeeds
}

test "a comment ends at a lone carriage return" {
  expect Rules.parse(
    "up(a, d) if parent(a, d). # And:\rup(a, d) if up(a, m) and up(m, d)."
  ).all.size == 2
}

table Ending | text: Str {
  lf         | "\n"
  cr_lf      | "\r\n"
  cr         | "\r"
}

test "rules and their line numbers are the same however the lines end" (endings: [Ending; 5]) {
  lines = ["# One.", `a("Al"). # Two.`, "b(x) if # Three.", "  a(x).", "c(x) if b(x)."]
  var text = ""
  for at, line in lines { text.add("{line}{endings[at].text}") }
  expect Rules.parse(text).all == Rules.parse(lines.join("\n")).all
}

fn mistake_in(text: Str) -> Text {
  _ = Rules.parse(text) catch e { return e.message }
  "no mistake"
}

test mistake_in {
  ""                                 => "no mistake"
  "a(x) :- parent(x, y)."            => "line 1, column 6: expected `if` or a full stop"
  "a(x) if parent(x, y)"             => "line 1, column 21: expected `and` or a full stop"
  `a("Bo).`                          => "line 1, column 3: this name has no closing quote"
  `a("").`                           => "line 1, column 3: a name can't be blank"
  "a(Bo)."                           => "line 1, column 3: expected a variable in lower case, or a name in double quotes"
  "\na(x) if parnet(x, y)."          => "line 2: no rule defines parnet"
  "a(x) if parent(x)."               => "line 1: parent takes 2 people, but has 1 here"
  `a("A"). a("A", "B").`             => "line 1: a takes 1 person, but has 2 here"
  "a(x, z) if parent(x, y)."         => "line 1: no condition says who z is"
  "a(x) if parent(x, y) and x != z." => "line 1: no condition says who z is"
  "a(_) if parent(x, y)."            => "line 1: _ can't be in a conclusion or beside !="
  `a("A") if "A" != "B".`            => "line 1: a rule needs a condition other than !="
  `parent("A", "B").`                => "line 1: parent comes from the records, so a rule can't define it"
}

test "a denial is read with the line of its `not`" {
  [rule] = Rules.parse("a(x) if\n  not # Nobody.\n  parent(_, x) and parent(x, x).").all
    else panic("expected one rule")
  x = syntax.Term.variable("x")
  expect rule.body == [Atom { relation: "parent", terms: [x, x] }]
  expect rule.denials
    == [syntax.Denial { line: 2, atom: Atom { relation: "parent", terms: [:anyone, x] } }]
}

test "a relation or a variable can still be called not" {
  condition = each("not(x)", "not (x)", "not # No.\n(not)", "not != x", "x != not", "notable(x)")
  text = `not("Al"). notable("Al"). a(not) if ` + condition + " and parent(x, not)."
  expect Rules.parse(text).all[2].denials.is_empty()
  expect syntax.parse_query("not (not)") == Atom { relation: "not", terms: [:variable("not")] }
}

test "`not` goes before one relation" {
  denied = each("x != y", `"Al" != y`, "not != y", "_ != y", "not parent(y, x)", "not not(x)")
  expect mistake_in("a(x) if parent(x, y) and not {denied}.")
    == "line 1, column 30: `not` goes before one relation, and never before != or another `not`"
}

test "a variable under `not` has to be in a plain condition" {
  rule = each(
    "a(p) if parent(_, p) and not parent(p, kid).",
    "a(kid) if parent(_, p) and not parent(p, kid).",
    "a(p) if parent(_, p) and not parent(p, kid) and kid != p.",
    "a(p) if parent(_, p) and not parent(p, kid) and not parent(kid, p).",
    "a(kid) if not parent(_, kid).",
  )
  expect mistake_in("\n{rule}")
    == "line 2: no condition without `not` or != says who kid is; write _ to mean anyone"
}

test "a denial needs a relation that exists, and a plain condition beside it" {
  expect mistake_in("a(x) if parent(x, _) and not b(x).") == "line 1: no rule defines b"
  expect mistake_in("a(x) if parent(x, _) and not parent(x).")
    == "line 1: parent takes 2 people, but has 1 here"
  expect mistake_in(`a("A") if not parent("A", _)` + each(".", ` and "A" != "B".`))
    == "line 1: a rule needs a condition without `not` or !="
}

fn with_al_renamed(text: Str) -> Text { Rules.parse(text).renamed("Al", "Zo").text }

test with_al_renamed {
  ""                                        => ""
  `a("Al", "Al II", "al", "Al").`           => `a("Zo", "Al II", "al", "Zo").`
  `a( " Al " ,  " Bo " ).`                  => `a( "Zo" ,  " Bo " ).`
  `a("""Al""", "Bo ""Al"" Cy", "Al""").`    => `a("""Al""", "Bo ""Al"" Cy", "Al""").`
  `a("#1", "Al"). # "Al"`                   => `a("#1", "Zo"). # "Al"`
  `a(xAl) if parent(xAl, _) and "Al"!=xAl.` => `a(xAl) if parent(xAl, _) and "Zo"!=xAl.`
  `a("Bo") if a(_) and not parent("Al",_).` => `a("Bo") if a(_) and not parent("Zo",_).`
  "\u{feff}# 6\" tall\ra(\"Al\").\r\n"      => "\u{feff}# 6\" tall\ra(\"Zo\").\r\n"
  "a(\"\r\nAl\n\", \"\r\nBo\")."            => "a(\"Zo\", \"\r\nBo\")."
}

table Gap | text: Str {
  space   | " \t"
  lf      | "\n"
  cr_lf   | "\r\n"
  cr      | "\r"
  named   | "# \"\u{c9}d \"\"I\"\"\" \r"
  quote   | "#\"\n"
}

// The first three are the same person.
table Spelling | text: Str                         | is_ed: Bool {
  composed     | "\"\u{c9}d \"\"I\"\"\""           | true
  decomposed   | "\"E\u{301}d \"\"I\"\"\""         | true
  padded       | "\"\u{a0}\u{c9}d \"\"I\"\"\r\n\"" | true
  shorter      | "\" E\u{301}d\""                  | false
  longer       | "\"\u{c9}d \"\"I\"\" #2\""        | false
}

test "a rename keeps all of the text but the old name" (facts: List<([Gap; 3], Spelling)>) {
  var before = "", after = ""
  for (gaps, name) in facts {
    (start, end) = ("{gaps[0].text}a({gaps[1].text}", "{gaps[2].text}).")
    before.add(start + name.text + end)
    after.add(start + (if name.is_ed { `"#Zo ""II"""` } else { name.text }) + end)
  }

  expect Rules.parse(before).renamed("\u{c9}d \"I\"", `#Zo "II"`).text == after
}

test "any name that can be added is read back from renamed rules" (written: Text) {
  name = names.parse_name(written) catch _ { return }
  expect Rules.parse(`a("Al", "Bo").`).renamed("Al", name).names() == [name, "Bo"]
}
