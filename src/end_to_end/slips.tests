// Warnings of likely slips in a CSV file, the rules or a query.
import random
import server/scenarios { CommandResult, remove_file, run_command, write_file }
import /src/main {
  ancestry, finished, output_of, records_damaged, refusal, set_rules_to, starts_over, warnings,
  with_family, with_files,
}
import /src/model

const joined_csv =
  "parent,child\nAl,Bo\nAl,Cy\nBo,Di\nParent,Child\nCy,Ed\nNan,Ed\nDi,Fay\nXan,Yul\n"

const ditto_csv = "parent,child,note\nNan,Gil,exiled\nNan,Hal,\"\nNan,Ivo,\"\n"

// Runs a test's commands on a machine whose store, db, has the records from those two files.
fn with_slips(scene: fn()) {
  with_files([], () => {
    write_file("joined.csv", joined_csv)
    write_file("ditto.csv", ditto_csv)
    expect run_command("db load joined.csv") == CommandResult {
      stdout: "the store has 8 records\n",
      stderr: warnings(["line 5: this row repeats the header"]),
    }

    expect run_command("db load ditto.csv") == CommandResult {
      stdout: "the store has 10 records\n",
      stderr: warnings(["line 3: a quoted cell runs on to line 4"]),
    }

    scene()
  })
}

test "a repeated header and ditto marks are loaded, with a warning" with scenarios {
  with_slips(() => {
    expect output_of(`db query 'parent("Parent", c)'`) == "Parent,Child\n"
    expect output_of(`db query 'parent("Nan", c)'`) == "Nan,Ed\nNan,Gil\nNan,Hal\n"
  })
}

test "a header whose columns are the other way around is loaded as a record, with no warning"
    with scenarios {
  with_family(() => {
    write_file("turned.csv", "parent,child\nAl,Bo\nchild,parent\nBo,Cy\n")
    expect run_command("db load turned.csv --replace")
      == CommandResult { stdout: "the store has 3 records\n" }
    expect output_of("db records") == "parent,child\nAl,Bo\nBo,Cy\nchild,parent\n"
    expect output_of("db run --restart") == """
      round 1: 3 derived, 3 new
      round 2: 1 derived, 1 new
      round 3: 0 derived, 0 new
      finished in round 3

      """
  })
}

table Row    | parent: Str       | child: Str      | is_header: Bool {
  record     | "Ann"             | "Bo"            | false
  blank      | ""                | " "             | false
  half_alike | "parent"          | "Bo"            | false
  other_half | "parents"         | "child"         | false
  header     | "parent"          | "child"         | true
  quoted     | `"Parent"`        | `" CHILD"`      | true
  padded     | " pArent\u{a0}"   | "\tchild "      | true
  marked     | "\u{feff} parent" | "\u{feff}Child" | true
}

// How many lines a row's first and last cells run on for.
type Breaks = Int where 0 <= it <= 2

test "each cell that spans lines and each repeated header is warned of, in the file's order" (
  first: [Breaks; 2],
  rows: List<(Row, [Breaks; 2])>,
  is_child_first: Bool,
  has_cr: Bool,
) with scenarios {
  ending = if has_cr { "\r\n" } else { "\n" }
  var text = "", expected = List<Text>(), all = copy rows
  all.insert(0, (:header, first))
  for at, (row, breaks) in all {
    var line = text.count("\n") + 1
    if at > 0 and row.is_header { expected.push("line {line}: this row repeats the header") }
    for count in breaks {
      if count > 0 {
        expected.push("line {line}: a quoted cell runs on to line {line + count}")
      }

      line += count
    }

    notes = breaks.map(count => "\"{ending.repeat(count)}\"")
    names = if is_child_first { "{row.child},{row.parent}" } else { "{row.parent},{row.child}" }
    text.add("{notes[0]},{names},{notes[1]}{ending.repeat(1 + at % 2)}")
  }

  with_family(() => {
    write_file("slips.csv", text)
    outcome = run_command("db load --replace slips.csv")
    expect outcome.exit_code == 0 and outcome.stderr == warnings(expected)

    // A file that isn't loaded gets no warnings.
    write_file("bad.csv", "{text}Ed")
    expect run_command("db load bad.csv")
      == refusal(1, "bad.csv: line {text.count("\n") + 1}: expected 4 cells, but found 1")
    remove_file("db/records.bin")
    expect run_command("db load slips.csv") == refusal(3, records_damaged)
  })
}

fn only_once(line: Int, variable: Str) -> Text {
  "line {line}: {variable} appears only once; write _ for anyone"
}

test "a misspelt variable is warned of when the rules are set, and not by a query" with scenarios {
  with_slips(() => {
    write_file(
      "saga.rules",
      """
        {ancestry}
        hero("Di"). hero("Yul").
        relative(y) if hero(x) and ancestor(a, x) and ancestor(a, y).
        inner(a, d) if ancestor(a, d) and ancestor(d, _).
        grand(g, c) if parent(g, mid)
          and parent(mdi, c).
        """,
    )
    expect run_command("db rules saga.rules") == CommandResult {
      stdout: "the store has 7 rules\n",
      stderr: warnings([only_once(6, "mid"), only_once(6, "mdi")]),
    }

    expect run_command("db query --count 'grand(g, c)'") == CommandResult { stdout: "63\n" }
  })
}

test "just the variables that appear once in a rule are warned of, in order" (seed: u64)
    with scenarios {
  var rng = random.new(seed), text = "", expected = List<Text>()
  for clause in model.random_clauses_with_not(edit rng) {
    rule = clause.shuffled(edit rng).replace(" and ", "\n  and ")
    for variable in model.written_once(rule) {
      expected.push(only_once(text.count("\n") + 1, variable))
    }

    text.add(rule + "\n".repeat(rng.below(3)))
  }

  with_family(() => {
    write_file("good.rules", text)
    outcome = run_command("db rules good.rules")
    expect outcome.exit_code == 0 and outcome.stderr == warnings(expected)

    write_file("bad.rules", "{text} solo(x) if unknown(x).")
    expect run_command("db rules bad.rules")
      == refusal(1, "bad.rules: line {text.count("\n") + 1}: no rule defines unknown")
  })
}

test "a query about somebody unknown is warned of, and has no answers" with scenarios {
  with_family(() => {
    expect run_command(`db query 'ancestor("Zed", x)'`)
      == CommandResult { stderr: "kin: warning: nobody is named Zed\n" }
  })
}

test "each name that's in no record and no conclusion is warned of once" with scenarios {
  with_family(() => {
    set_rules_to("""
      house(x, "Tudor") if parent("Ann", x) and x != "Di" and x != "Kit".
      heir(x) if house(x, "Tudor") and parent("Ann", x).
      heir(x) if parent("Anne", x) and parent(x, "Anne").
      """)
    in_rules = warnings(["nobody is named Kit", "nobody is named Anne"])
    for command in ["run --rounds 0", "run", "run"] {
      expect run_command("db {command}").stderr == in_rules
    }

    expect run_command(`db query 'house(x, "Tudor")'`)
      == CommandResult { stdout: "Bo,Tudor\n", stderr: in_rules }
    expect run_command(`db query 'heir("Anne")'`) == CommandResult { stderr: in_rules }
    expect run_command(`db query 'parent("Zed", "Zed")'`)
      == CommandResult { stderr: in_rules + warnings(["nobody is named Zed"]) }

    expect run_command("db add Anne Kit").stderr == ""
    expect run_command("db run").stderr == starts_over
  })
}
