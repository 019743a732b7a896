// Pausing and resuming an evaluation, and starting it over once it's out of date.
import random
import server/scenarios { CommandResult, power_loss, run_command, write_file }
import /src/main {
  all_ancestors, ancestry, family, family_rounds, finished, output_of, round_lines, starts_over,
  with_family,
}
import /src/model
import ./world { World, random_clauses, random_options }

test "a run goes on from the last completed round" with scenarios {
  with_family(() => {
    done = each(0..4)
    expect output_of("db run --rounds {done}")
      == "{family_rounds[..done].join("")}unfinished after round {done}\n"
    expect output_of("db run")
      == "resuming after round {done}\n{family_rounds[done..].join("")}{finished}"
    expect output_of("db run") == finished
    expect output_of("db run --restart") == family_rounds.join("") + finished
  })
}

test "a run that's resumed after every round does just what an unbroken one does" (seed: u64)
    with scenarios {
  set_time_limit(120s)
  has_not = each(false, true)
  var rng = random.new(seed)
  with_family(() => {
    world = World.random(edit rng, has_not)
    world.save()
    unbroken = round_lines(output_of("db run"))
    _ = output_of("db run --restart --rounds 0")
    for line in unbroken {
      expect round_lines(output_of("{random_options(edit rng)} run --rounds 1")) == [line]
      power_loss()
    }

    expect output_of("db run") == "finished in round {unbroken.size}\n"
    world.check_answers(edit rng, "db")
  })
}

test "status says how far evaluation has got" with scenarios {
  with_family(() => {
    expect output_of("db status") == "not started\n"
    _ = output_of("db run --rounds 2")
    expect output_of("db status") == "unfinished after round 2\nparent: 3\nancestor: 5\n"
    _ = output_of("db run")
    expect output_of("db status") == "{finished}parent: 3\nancestor: 6\n"
    _ = output_of("db add Di Ed")
    expect output_of("db status") == "out of date: the records or rules have changed\n"
  })
}

test "status is out of date once a record that a query used is removed" with scenarios {
  with_family(() => {
    _ = output_of(all_ancestors)
    _ = output_of("db remove Bo Cy")
    expect output_of("db status") == "out of date: the records or rules have changed\n"
  })
}

test "a run starts over after any change to the records or rules" with scenarios {
  with_family(() => {
    _ = output_of(each("db run --rounds 2", "db run"))
    write_file("renamed.csv", family.replace("Di", "Do"))
    write_file("other.rules", "ancestor(a, d) if parent(d, a).")
    write_file("commented.rules", "{ancestry} # A comment.")
    _ = output_of(
      each(
        "db add Di Ed",
        "db remove Ann Bo",
        "db rename Ann Zoe",
        "db load --replace renamed.csv",
        "db rules other.rules",
        "db rules commented.rules",
      )
    )
    outcome = run_command("db run")
    expect outcome.stderr == starts_over and outcome.stdout.starts_with("round 1:")
  })
}

test "changes between rounds never leave a stale answer" (seed: u64) with scenarios {
  set_time_limit(120s)
  has_not = each(false, true)
  var rng = random.new(seed)
  with_family(() => {
    var world = World.random(edit rng, has_not)
    for _ in 0..4 {
      world.save()
      _ = output_of("{random_options(edit rng)} run --rounds {rng.below(4)}")
      match rng.below(4) {
        0 => world.records.push(model.random_record(edit rng))
        1 => _ = world.records.pop()
        2 => world.clauses = random_clauses(edit rng, has_not)
        else => {}
      }
    }

    world.save()
    world.check_answers(edit rng, random_options(edit rng))
  })
}

test "a change that is undone costs no progress" with scenarios {
  with_family(() => {
    for command in ["run", "remove Ann Bo", "load family.csv", "rules new.rules"] {
      _ = output_of("db {command}")
    }

    expect run_command("db run") == CommandResult { stdout: finished }
  })
}
