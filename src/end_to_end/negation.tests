// Rules that say `not`.
import server/scenarios { CommandResult, run_command, write_file }
import /src/main {
  all_files, finished, output_of, refusal, set_rules_to, warnings, with_family, with_files,
}

test "a rule can deny a record or a stated fact" with scenarios {
  with_family(() => {
    _ = output_of("db add Di Di")
    set_rules_to("""
      royal("Bo").
      founder(p) if parent(p, _) and not parent(_, p).
      plain(p) if not royal(p) and parent(_, p) and not parent(p, p).
      orphan(p) if parent(p, _) and not parent(_, _).
      heir(p) if parent("Bo", p) and not royal("Ann") and not parent("Ann", p).
      """)
    for (relation, answers) in [
      ("founder", "Ann\n"),
      ("plain", "Cy\n"),
      ("orphan", ""),
      ("heir", "Cy\n"),
    ] {
      expect output_of("db query '{relation}(x)'") == answers
    }
  })
}

test "founders, half-siblings and the childless are found, until a record is added" with scenarios {
  with_files([], () => {
    write_file(
      "f.csv",
      "parent,child\nAl,Bo\nMa,Bo\nAl,Cy\nMa,Cy\nAl,Di\nNan,Di\nBo,Ed\nEd,Fay\nXan,Yul\nYul,Zed\n",
    )
    expect output_of("db load f.csv") == "the store has 10 records\n"
    write_file(
      "not.rules",
      """
        full(x, y) if not half(x, y) and sibling(x, y).
        sibling(x, y) if parent(p, x) and parent(p, y) and x != y.
        half(x, y) if sibling(x, y) and parent(p, x) and not parent(p, y).
        half(x, y) if half(y, x).
        royal("Al").
        royal(c) if royal(p) and parent(p, c).
        not("Nan").
        is(x, "founder") if parent(x, _) and not parent(_, x) and not not(x).
        is(x, "commoner") if parent(_, x) and not royal(x).
        is(x, "childless royal") if royal(x) and not parent(x, _) and not parent("Mab", x).
        """,
    )
    expect output_of("db rules not.rules") == "the store has 10 rules\n"
    expect run_command("db query 'full(x, y)'")
      == CommandResult { stdout: "Bo,Cy\nCy,Bo\n", stderr: warnings(["nobody is named Mab"]) }

    childless = "Cy,childless royal\nDi,childless royal\n"
    expect output_of("db query 'is(x, what)'")
      == "Al,founder\n{childless}Fay,childless royal\nMa,founder\nXan,founder\nYul,commoner\nZed,commoner\n"
    expect output_of("db add Fay Xan") == "the store has 11 records\n"
    expect output_of("db query 'is(x, what)'")
      == "Al,founder\n{childless}Ma,founder\nZed,childless royal\n"
  })
}

test "rules with a circle through `not`, or a variable that only a `not` has, change nothing"
    with scenarios {
  with_family(() => {
    _ = output_of("db run")
    write_file(
      "circle.rules",
      """
        heir(x) if parent(_, x) and not spare(x).
        spare(x) if rival(x).
        rival(x) if heir(x).
        """,
    )
    write_file("loose.rules", "childless(p) if parent(_, p) and not parent(p, kid).")
    files = all_files()
    for (file, word) in [("circle.rules", "rival"), ("loose.rules", "kid")] {
      outcome = run_command("db rules {file}")
      expect outcome.exit_code == 1 and outcome.stdout == "" and all_files() == files
      expect outcome.stderr.starts_with("kin: {file}: line 1: ") and outcome.stderr.contains(word)
    }
  })
}

test "a round that finds nothing doesn't finish a run while a rule is waiting" with scenarios {
  with_family(() => {
    set_rules_to("""
      looped(p) if parent(p, p) and not parent(p, "Ann").
      sound(p) if parent(p, _) and not looped(p).
      """)
    expect output_of("db run --rounds 2")
      == "round 1: 0 derived, 0 new\nround 2: 0 derived, 0 new\nunfinished after round 2\n"
    expect output_of("db status") == "unfinished after round 2\nparent: 3\nlooped: 0\nsound: 0\n"
    expect output_of("db run")
      == "resuming after round 2\nround 3: 3 derived, 3 new\nround 4: 0 derived, 0 new\n{finished}"
    expect output_of("db status") == "{finished}parent: 3\nlooped: 0\nsound: 3\n"
  })
}

test "a query can't begin with not" with scenarios {
  with_family(() => {
    expect run_command("db query 'not parent(_, x)'") == refusal(
      1,
      "the query: line 1, column 1: a query can't begin with `not`; put it in a rule, and ask about that",
    )
  })
}
