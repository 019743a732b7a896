// A store's files that are lost or damaged.
import random
import server/scenarios {
  CommandResult, power_loss, read_file_bytes, remove_file, run_command, write_file,
}
import /src/main {
  all_ancestors, all_files, ancestry, family, family_rounds, finished, flip_a_bit, output_of,
  records_damaged, refusal, rules_damaged, with_family,
}

test "damaged records are reported, and can be replaced" (position: u8) with scenarios {
  with_family(() => {
    flip_a_bit("db/records.bin", position)
    expect run_command("db records") == refusal(3, records_damaged)
    _ = output_of("db load --replace family.csv")
    expect output_of("db records") == family
  })
}

test "damaged rules are reported" (position: u8) with scenarios {
  with_family(() => {
    flip_a_bit("db/rules.bin", position)
    expect run_command("db rules") == refusal(3, rules_damaged)
  })
}

test "lost records aren't taken for an empty dynasty" with scenarios {
  with_family(() => {
    _ = output_of(all_ancestors)
    remove_file("db/records.bin")
    expect run_command(each(all_ancestors, "db add X Y")) == refusal(3, records_damaged)
  })
}

test "lost rules aren't taken for no rules" with scenarios {
  with_family(() => {
    remove_file("db/rules.bin")
    expect run_command("db run") == refusal(3, rules_damaged)
  })
}

// Every command, and whether it needs the records and the rules that the store has.
table Use       | command: Str                | needs_records: Bool | needs_rules: Bool {
  load          | "load family.csv"           | true                | false
  add           | "add Di Ed"                 | true                | false
  remove        | "remove Ann Bo"             | true                | false
  rename        | "rename Ann Zoe"            | true                | true
  print_records | "records"                   | true                | false
  loops         | "loops"                     | true                | false
  print_rules   | "rules"                     | false               | true
  status        | "status"                    | true                | true
  run           | "run"                       | true                | true
  restart       | "run --restart"             | true                | true
  query         | "query 'parent(p, c)'"      | true                | true
  replace       | "load --replace family.csv" | false               | false
  set_rules     | "rules new.rules"           | false               | false
}

test "a command that needs a lost or damaged file says so, and changes nothing" with scenarios {
  set_time_limit(120s)
  (records_gone, rules_gone) = each((true, false), (false, true), (true, true))
  (use, is_lost) = (each(Use.all), each(true, false))
  with_family(() => {
    _ = output_of("db run --rounds 2")
    var reports = List<CommandResult>()
    for (file, is_gone, is_needed, message) in [
      ("db/records.bin", records_gone, use.needs_records, records_damaged),
      ("db/rules.bin", rules_gone, use.needs_rules, rules_damaged),
    ] {
      if not is_gone { continue }
      if is_lost { remove_file(file) } else { flip_a_bit(file, 0) }
      if is_needed { reports.push(refusal(3, message)) }
    }

    files = all_files()
    outcome = run_command("db {use.command}")
    if reports.is_empty() {
      expect outcome.exit_code == 0
    } else {
      expect reports.has(outcome) and all_files() == files
    }

    // Each file is only mended by its own command.
    expect (run_command("db records").exit_code == 3) == (records_gone and use is not :replace)
    expect (run_command("db rules").exit_code == 3) == (rules_gone and use is not :set_rules)
  })
}

// Leaves only the files that builds kept before they noticed a lost one.
fn make_older(folder: Str) {
  for path in all_files().keys() {
    if path.starts_with("{folder}/") and not path.ends_with(".bin") and not path.ends_with(".run") {
      remove_file(path)
    }
  }
}

test "after a confirmed change, just the files that were ever saved are missed" (seed: u64)
    with scenarios {
  set_time_limit(120s)
  var rng = random.new(seed)
  changes = ["load family.csv", "load none.csv", "add Di Ed", "rules new.rules", "rules none.rules"]
  with_family(() => {
    write_file("none.csv", "parent,child\n")
    write_file("none.rules", "# None.")
    var has_records = false, has_rules = false
    for _ in 0..=rng.below(4) {
      if rng.below(2) == 0 { make_older("new") }
      change = changes[rng.below(changes.size)]
      _ = output_of("new {change}")
      if change.starts_with("rules") { has_rules = true } else { has_records = true }
      if rng.below(2) == 0 { _ = output_of("new run") }
    }

    power_loss()
    if has_records { remove_file("new/records.bin") }
    if has_rules { remove_file("new/rules.bin") }
    expect run_command("new records")
      == if has_records {
        refusal(3, records_damaged)
      } else {
        CommandResult { stdout: "parent,child\n" }
      }

    expect run_command("new rules")
      == if has_rules { refusal(3, rules_damaged) } else { CommandResult {} }
  })
}

test "a first save that's stopped isn't damage, and one that's confirmed protects" with scenarios {
  set_time_limit(120s)
  (kind, change) = each(("records", "new load family.csv"), ("rules", "new rules new.rules"))
  with_family(() => {
    is_confirmed = simulate(() => run_command(change)).exit_code == 0
    expect run_command("new status").exit_code is 0 | 1
    if not is_confirmed { _ = output_of(change) }
    power_loss()
    remove_file("new/{kind}.bin")
    expect run_command("new {kind}").exit_code == 3
  })
}

test "a file that's too short to hold a checksum is reported" with scenarios {
  file = each("records.bin", "rules.bin", "progress.bin")
  with_family(() => {
    write_file("db/{file}", each("", "abc"))
    outcome = run_command("db run")
    expect outcome.exit_code == 3 and outcome.stderr.contains("{file} is damaged")
  })
}

test "lost progress only starts evaluation over" with scenarios {
  with_family(() => {
    _ = output_of("db run --rounds 2")
    remove_file("db/progress.bin")
    expect run_command("db run") == CommandResult { stdout: family_rounds.join("") + finished }
  })
}

fn advice_to_restart(file: Str) -> CommandResult {
  refusal(3, "the store's file {file} is damaged; derive the facts again, with run --restart")
}

test "damaged progress is reported, and a restart mends it" (position: u8) with scenarios {
  with_family(() => {
    _ = output_of("db run --rounds 2")
    flip_a_bit("db/progress.bin", position)
    expect run_command("db run") == advice_to_restart("progress.bin")
    expect output_of("db run --restart").ends_with(finished)
  })
}

test "a damaged run is never taken for an answer" (position: u8) with scenarios {
  with_family(() => {
    _ = output_of("db run")
    flip_a_bit("db/facts/0.run", position)
    expect run_command("db query 'parent(a, b)'") == advice_to_restart("facts/0.run")
  })
}

// The other store's file has the same name, size and place, and its own checksums are right.
test "a run that was made from other records or rules is refused" with scenarios {
  are_records_changed = each(false, true)
  with_family(() => {
    write_file(
      "other.csv",
      if are_records_changed { "parent,child\nAnn,Cy\nCy,Bo\nBo,Di\n" } else { family },
    )
    write_file("other.rules", if are_records_changed { ancestry } else { "up(x) if parent(x, _)." })
    for command in ["db run", "other load other.csv", "other rules other.rules", "other run"] {
      _ = output_of(command)
    }

    write_file("db/facts/0.run", read_file_bytes("other/facts/0.run") else panic("no run"))
    expect run_command("db query 'parent(a, b)'") == advice_to_restart("facts/0.run")
  })
}
