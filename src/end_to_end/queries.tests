// What a query answers.
import random
import server/scenarios { CommandResult, run_command, write_file }
import /src/main {
  all_ancestors, ancestry, family_ancestors, output_of, refusal, round_lines, set_rules_to,
  with_family, with_files,
}
import /src/model
import ./world { World, random_options }

test "a query prints the facts that match, in order" with scenarios {
  with_family(() => {
    expect run_command(all_ancestors) == CommandResult { stdout: family_ancestors }
    expect output_of(`db query 'ancestor("Bo", _)'`) == "Bo,Cy\nBo,Di\n"
    expect output_of(`db query 'ancestor(x, "Cy").'`) == "Ann,Cy\nBo,Cy\n"
    expect output_of(`db query 'ancestor("Di", "Ann")'`) == ""
    expect output_of(`db query --count 'ancestor(_, _)'`) == "6\n"

    _ = output_of(`db add Di 'Ed, "the Red"'`)
    expect output_of(`db query 'parent(x, "Ed, ""the Red""")'`) == `Di,"Ed, ""the Red"""` + "\n"
  })
}

test "records can be queried before there are any rules" with scenarios {
  with_family(() => {
    _ = output_of("bare load family.csv")
    expect output_of(`bare query 'parent("Bo", c)'`) == "Bo,Cy\n"
  })
}

test "a mistake in a query is pointed out" with scenarios {
  with_family(() => {
    expect run_command("db query 'uncle(a, b)'") == refusal(1, "no rule defines uncle")
    expect run_command("db query 'ancestor(a)'")
      == refusal(1, "ancestor takes 2 people, but has 1 here")
    expect run_command("db query ancestor")
      == refusal(1, "the query: line 1, column 9: expected `(`")
  })
}

test "heirs are found by a query that follows a paused run" with scenarios {
  with_files([], () => {
    write_file("f.csv", "parent,child\nAl,Bo\nBo,Cy\nCy,Di\nXan,Cy\n")
    expect output_of("db load f.csv") == "the store has 4 records\n"
    expect output_of(`db query 'parent(p, "Cy")'`) == "Bo,Cy\nXan,Cy\n"
    set_rules_to("""
      house("Al", "Tudor").
      house(c, h) if house(p, h) and parent(p, c).
      heir(p, c) if house(p, h) and house(c, h) and parent(p, c).
      """)
    expect output_of("db run --rounds 1") == "round 1: 1 derived, 1 new\nunfinished after round 1\n"
    expect output_of("db query 'heir(p, c)'") == "Al,Bo\nBo,Cy\nCy,Di\n"
  })
}

test "heroes' blood relatives are found, and so are descendants who have their own" with scenarios {
  with_files([], () => {
    write_file(
      "f.csv",
      "parent,child\nAl,Bo\nAl,Cy\nBo,Di\nCy,Ed\nNan,Ed\nDi,Fay\nXan,Yul\nNan,Gil\nNan,Hal\nPa,Kit\n",
    )
    _ = output_of("db load f.csv")
    set_rules_to("""
      {ancestry}
      hero("Di"). hero("Yul").
      relative(y) if hero(x) and ancestor(a, x) and ancestor(a, y).
      inner(a, d) if ancestor(a, d) and ancestor(d, _).
      """)
    expect run_command("db query 'relative(y)'")
      == CommandResult { stdout: "Bo\nCy\nDi\nEd\nFay\nYul\n" }
    expect run_command("db query 'inner(a, d)'")
      == CommandResult { stdout: "Al,Bo\nAl,Cy\nAl,Di\nBo,Di\n" }
  })
}

test "each round and each answer is the model's" (seed: u64) with scenarios {
  set_time_limit(120s)
  var rng = random.new(seed)
  with_family(() => {
    world = World.random(edit rng, has_not: false)
    world.save()
    rounds = round_lines(output_of("{random_options(edit rng)} run"))
    expect rounds.map(line => copy line.cut_text(", ").1 else "")
      == model.solve(world.records, world.clauses).new_facts.map(count => "{count} new")
    world.check_answers(edit rng, "db")
  })
}

test "the order of the rules and of their conditions never changes the answers" (seed: u64)
    with scenarios {
  set_time_limit(120s)
  has_not = each(false, true)
  var rng = random.new(seed)
  with_family(() => {
    world = World.random(edit rng, has_not)
    world.save()
    var shuffled = world.clauses.map(clause => clause.shuffled(edit rng))
    rng.shuffle(edit shuffled)
    set_rules_to(shuffled.join("\n"))
    world.check_answers(edit rng, "db")
  })
}
