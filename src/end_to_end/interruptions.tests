// Kills, power losses and a disk that fails or fills, and what's cleared away afterward.
import server/scenarios {
  check_all_or_nothing, main_host, power_loss, read_file, run_command, write_file,
}
import /src/main {
  all_ancestors, ancestry, family_ancestors, output_of, round_lines, set_rules_to, with_family,
}

test "whatever fails, the records are the old ones or the new ones" with scenarios {
  with_family(() => check_all_or_nothing("db add Di Ed", reads: ["db records"]))
}

test "whatever fails, a store's first records are all there or none is" with scenarios {
  with_family(() => check_all_or_nothing("new load family.csv", reads: ["new records"]))
}

// This derives the same facts as `ancestry`, but needs a second index.
const doubling_ancestry = """
  ancestor(a, d) if parent(a, d).
  ancestor(a, d) if ancestor(a, m) and ancestor(m, d).
  """

// So does this, unless `not` is judged before `young` is complete, or the last rule never begins.
const waiting_ancestry = """
  young(c) if parent("Bo", c).
  young(c) if young(p) and parent(p, c).
  ancestor(a, a) if parent(_, a) and a != "Bo" and not young(a).
  ancestor(a, d) if parent(a, d).
  ancestor(a, d) if parent(a, m) and ancestor(m, d) and not young(a).
  """

fn run_files() -> List<Text> {
  main_host().edit_disk(disk => disk.files.keys().filter(path => path.contains("facts/")).sorted())
}

// `simulate` tries a kill, a power loss and a failing disk at each file operation.
test "whatever stops a run, the next goes on from the last completed round" with scenarios {
  set_time_limit(120s)
  rules_text = each(doubling_ancestry, waiting_ancestry)
  with_family(() => {
    set_rules_to(rules_text)
    uninterrupted = round_lines(output_of("db --buffer 2 run"))
    files = run_files()
    _ = output_of("db run --restart --rounds 0")

    before = round_lines(simulate(() => run_command("db --buffer 2 run")).stdout)
    after = round_lines(output_of("db --buffer 2 run"))
    expect uninterrupted.first_items(before.size) == before
    expect uninterrupted.last_items(after.size) == after

    // No round is done twice, but one may have been completed and not reported.
    expect uninterrupted.size - 1 <= before.size + after.size <= uninterrupted.size
    expect run_files().size == files.size

    power_loss()
    expect output_of(all_ancestors) == family_ancestors
  })
}

test "a query that is stopped twice and loses power still gives the same answers" with scenarios {
  set_time_limit(120s)
  with_family(() => {
    simulate(
      () => for _ in 0..2 {
        outcome = run_command(all_ancestors)
        expect outcome.exit_code != 3
        expect outcome.exit_code != 0 or outcome.stdout == family_ancestors
      }
    )

    power_loss()
    expect output_of(all_ancestors) == family_ancestors
  })
}

test "an interrupted fresh start mixes nothing, even if the change is undone" with scenarios {
  set_time_limit(120s)
  is_undone = each(false, true)
  with_family(() => {
    _ = output_of("db run")
    _ = output_of("db remove Bo Cy")
    _ = simulate(() => run_command("db run"))
    if is_undone { _ = output_of("db add Bo Cy") }
    expect output_of(all_ancestors) == if is_undone { family_ancestors } else { "Ann,Bo\nCy,Di\n" }
  })
}

test "an interrupted restart loses no answer" with scenarios {
  set_time_limit(120s)
  with_family(() => {
    _ = output_of("db run")
    _ = simulate(() => run_command("db --buffer 1 run --restart --rounds 0"))
    expect output_of(all_ancestors) == family_ancestors
  })
}

test "the engine removes no file that isn't its own" with scenarios {
  with_family(() => {
    _ = output_of("db run --rounds 1")
    write_file("db/facts/dry.run", "mine")
    _ = output_of("db run --restart")
    expect read_file("db/facts/dry.run") == "mine"
  })
}

fn set_free_bytes(count: Int) { main_host().edit_disk(disk => disk.free_bytes = count) }

test "a rule whose results fill the disk can be put right" with scenarios {
  with_family(() => {
    set_rules_to("mob(a, b, c, d) if parent(a, b) and parent(c, d).")
    _ = output_of("db run --rounds 0")
    write_file("good.rules", ancestry)
    set_free_bytes(120)
    outcome = run_command("db --buffer 4 run")
    expect outcome.exit_code == 2 and outcome.stderr.ends_with("the disk is full\n")
    expect output_of("db rules good.rules") == "the store has 2 rules\n"
  })
}

test "wherever the disk fills, only the last completed round's files are left" with scenarios {
  set_time_limit(120s)
  (command, room) = (each("run", "query 'ancestor(a, d)'"), each(0..40) * 10)
  with_family(() => {
    set_rules_to(doubling_ancestry)
    set_free_bytes(room)
    expect run_command("db --buffer 2 {command}").stderr.ends_with("the disk is full\n")
    left = run_files()

    set_free_bytes(1_000_000)
    if output_of("db status") == "not started\n" {
      expect left.is_empty()
    } else {
      _ = output_of("db run --rounds 0")  // Resuming keeps just the files that the progress lists.
      expect left == run_files()
    }

    expect output_of(all_ancestors) == family_ancestors
  })
}
