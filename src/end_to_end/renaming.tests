// Renaming someone, even if that's stopped or another command runs beside it.
import random
import server/scenarios {
  CommandResult, check_all_or_nothing, check_concurrent, power_loss, read_file, read_file_bytes,
  remove_file, run_command, write_file,
}
import /src/main {
  all_files, family, flip_a_bit, output_of, records_damaged, refusal, rules_damaged, set_rules_to,
  with_family, with_files,
}
import /src/model { Pattern, Relation }
import ./world { World }

const royal_records =
  "parent,child\nAldric,Berengar\nMaud,Berengar\nBerengar,Aldric II\nOsric,Aldric\nOsric,Wystan\n"

const royal_rules = """
  # "Aldric" takes the throne.
  royal("Aldric").   royal("Aldric II").
  royal(c) if royal(p) and parent(p, c).
  rival(x) if parent(p, " Aldric ") and parent(p, x)
    and not parent("Aldric", x) and x != "Aldric".  # Aldric's brothers

  """

const zoric = `"Zoric ""the Red"""`

// Runs a test's commands on a store, saga, that has those records and rules with Aldric renamed.
fn with_aldric_renamed(scene: fn()) {
  with_files([("people.csv", royal_records), ("line.rules", royal_rules)], () => {
    expect output_of("saga load people.csv") == "the store has 5 records\n"
    expect output_of("saga rules line.rules") == "the store has 4 rules\n"
    expect output_of(`saga rename Aldric 'Zoric "the Red"'`) == "changed 2 records and 2 rules\n"
    scene()
  })
}

test "a rename changes a name wherever a rule has it, but not in a comment" with scenarios {
  with_aldric_renamed(() => {
    expect output_of("saga rules") == """
      # "Aldric" takes the throne.
      royal({zoric}).   royal("Aldric II").
      royal(c) if royal(p) and parent(p, c).
      rival(x) if parent(p, {zoric}) and parent(p, x)
        and not parent({zoric}, x) and x != {zoric}.  # Aldric's brothers

      """
  })
}

test "after a rename the old name is nobody's, and the other names are still taken" with scenarios {
  with_aldric_renamed(() => {
    expect run_command("saga rename Maud Wystan") == refusal(1, "somebody is already named Wystan")
    expect run_command("saga rename Aldric Edric") == refusal(1, "nobody is named Aldric")
  })
}

test "two renames both show in the answers, and not in the files that were loaded" with scenarios {
  with_aldric_renamed(() => {
    expect output_of("saga rename ' Aldric II ' Cedric") == "changed 1 record and 1 rule\n"
    expect output_of("saga query 'royal(x)'") == "Berengar\nCedric\n{zoric}\n"
    expect read_file("people.csv") == royal_records and read_file("line.rules") == royal_rules
  })
}

test "after a rename, each answer is the model's from before, with the new name" (seed: u64)
    with scenarios {
  set_time_limit(120s)
  has_not = each(false, true)
  var rng = random.new(seed)
  with_family(() => {
    world = World.random(edit rng, has_not)
    world.save()
    _ = output_of("db run --rounds {rng.below(4)}")
    old_name = model.names[rng.below(model.names.size)]
    new_name = ["Al", "Bob", "Zoe"][rng.below(3)]
    outcome = run_command("db rename {old_name} {new_name}")
    (in_records, in_rules) = model.count_naming(old_name, world.records, world.clauses)
    if in_records + in_rules == 0 {
      expect outcome == refusal(1, "nobody is named {old_name}")
      return
    }

    expect outcome.stdout
      == "changed {in_records.with_noun("record")} and {in_rules.with_noun("rule")}\n"
    before = model.solve(world.records, world.clauses)
    for relation in Relation.all {
      everything = Pattern { relation, terms: List.filled(relation.width, "_") }
      for query in [everything, model.random_pattern(edit rng, relation)] {
        answers = before.answers(query).replace(old_name, new_name)
        expect output_of("db query '{query.written().replace(old_name, new_name)}'")
          == answers.lines().sorted().map(line => "{line}\n").join("")
      }
    }
  })
}

// Ann is in both the records and these rules, Di only in the records, and York only in the rules.
const heirs = `heir("Ann", "York"). heir(c, h) if heir(p, h) and parent(p, c).`
const all_heirs = "db query 'heir(x, h)'"

test "a rename that's refused changes nothing" with scenarios {
  with_family(() => {
    set_rules_to(heirs)
    _ = output_of("db add Di \u{c9}d")
    _ = output_of("db run --rounds 1")
    files = all_files()
    for (command, message) in [
      ("db rename ' Zoe ' Ann", "nobody is named Zoe"),
      ("db rename Ann ' Ann'", "somebody is already named Ann"),
      ("db rename Ann E\u{301}d", "somebody is already named \u{c9}d"),
      ("db rename Di York", "somebody is already named York"),
      ("db rename Ann ' '", "a name can't be blank"),
      ("db rename '' Zoe", "a name can't be blank"),
      ("db rename Ann 'Z\u{85}e'", "a name can't hold a line break or other control character"),
      ("typo rename Ann Zoe", "there is no store at typo; load some records to make one"),
    ] {
      expect run_command(command) == refusal(1, message) and all_files() == files
    }
  })
}

test "a store that has only records or only rules can be renamed in" with scenarios {
  with_family(() => {
    write_file("heirs.rules", heirs)
    for command in ["bare load family.csv", "empty rules heirs.rules"] { _ = output_of(command) }
    expect output_of("bare rename Bo Zoe") == "changed 2 records and 0 rules\n"
    expect output_of("bare records") == "parent,child\nAnn,Zoe\nCy,Di\nZoe,Cy\n"
    expect output_of("empty rename Ann Zoe") == "changed 0 records and 1 rule\n"
    expect output_of("empty query 'heir(x, h)'") == "Zoe,York\n"
    expect read_file_bytes("bare/rules.bin") is none
      and read_file_bytes("empty/records.bin") is none
  })
}

test "whatever fails, a rename changes both the records and the rules, or neither" with scenarios {
  set_time_limit(120s)
  name = each("Ann", "Di", "York")
  with_family(() => {
    set_rules_to(heirs)
    check_all_or_nothing("db rename {name} Zoe", reads: ["db records", "db rules"])
  })
}

// Stops a rename at any point, and gives the scene the names that Ann may be left with. Until the
// next change, a power loss may still undo a rename that wasn't confirmed.
fn after_stopped_rename(scene: fn([Text])) {
  with_family(() => {
    set_rules_to(heirs)
    is_confirmed = simulate(() => run_command("db rename Ann Al")).exit_code == 0
    names: List<Text> = if is_confirmed { ["Al"] } else { ["Ann", "Al"] }
    scene(names)
  })
}

test "a change that follows a stopped rename is kept, and splits nobody" with scenarios {
  set_time_limit(120s)
  change = each("add Di Ann", "load --replace family.csv", "rules new.rules", "rename York Kent")
  after_stopped_rename(names => {
    _ = output_of("db {change}")
    power_loss()
    kept = (output_of("db records"), output_of("db rules"))
    expect names.any(name => {
      (its_records, its_rules) = (family.replace("Ann", name), heirs.replace("Ann", name))
      kept == match change {
        "add Di Ann" => ("{its_records}Di,Ann\n", its_rules)
        "load --replace family.csv" => (copy family, its_rules)
        "rules new.rules" => (its_records, copy heirs)
        else => (its_records, its_rules.replace("York", "Kent"))
      }
    })
  })
}

test "a file that's lost or damaged after a stopped rename splits nobody" with scenarios {
  set_time_limit(120s)
  (file, is_lost) = (each("records", "rules"), each(true, false))
  after_stopped_rename(_ => {
    power_loss()

    // While rules.bin holds both, records.bin isn't needed.
    is_spare = file == "records" and read_file_bytes("db/rules.bin")?.first() == 0xff
    if is_lost { remove_file("db/{file}.bin") } else { flip_a_bit("db/{file}.bin", 3) }
    expect run_command(all_heirs)
      == if is_spare {
        CommandResult { stdout: "Al,York\nBo,York\nCy,York\nDi,York\n" }
      } else {
        refusal(3, if file == "records" { records_damaged } else { rules_damaged })
      }

    for command in ["db rules new.rules", "db load --replace family.csv"] { _ = output_of(command) }
    expect output_of(all_heirs) == "Ann,York\nBo,York\nCy,York\nDi,York\n"
  })
}

test "a rename and another command at once act as if they took turns" with scenarios {
  set_time_limit(120s)
  other = each("db rename Bo Zoe", "db add Di Ann", "db rules new.rules", "db records", "db rules")
  with_family(() => {
    set_rules_to(heirs)
    (first, second) = each(("db rename Ann Zoe", other), (other, "db rename Ann Zoe"))
    check_concurrent(first, second, reads: ["db records", "db rules"])
  })
}

// The progress is for the old records and the new rules, so it's stale both before and after.
test "status never takes the records from before a rename and the rules from after" with scenarios {
  with_family(() => {
    set_rules_to(heirs.replace("Ann", "Zoe"))
    _ = output_of("db run")
    set_rules_to(heirs)
    (first, second) = each(("db rename Ann Zoe", "db status"), ("db status", "db rename Ann Zoe"))
    check_concurrent(first, second, reads: ["db status"])
  })
}
