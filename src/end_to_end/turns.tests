// Commands that run at the same time.
import io
import server/scenarios { check_concurrent, main_host, start_command, write_file }
import /src/main { all_ancestors, all_files, output_of, with_family }

test "two changes to the records at once are both kept" with scenarios {
  with_family(() => check_concurrent("db add Di Ed", "db remove Ann Bo", reads: ["db records"]))
}

test "a command that looks during a first save sees no damage" with scenarios {
  with_family(() => {
    _ = output_of("new rules new.rules")
    check_concurrent("new records", "new load family.csv", reads: ["new records"])
  })
}

test "a query and another command at once act as if they took turns" with scenarios {
  set_time_limit(120s)
  other = each(all_ancestors, "db add Di Ed", "db run --restart", "db rules other.rules")
  with_family(() => {
    write_file("other.rules", "ancestor(a, d) if parent(d, a).")
    check_concurrent(all_ancestors, other, reads: [all_ancestors])
  })
}

// A whole restart would write the same files again, so this one stops once it has removed them.
test "a query opens its files before another command can remove them" with scenarios {
  with_family(() => {
    _ = output_of("db run")
    check_concurrent(all_ancestors, "db run --restart --rounds 0", reads: [all_ancestors])
  })
}

// Runs the scene as if another command were in the middle of its turn.
fn while_locked<R>(scene: fn() -> R) -> R {
  main_host().run_function(() => {
    _lock = io.lock("db/") catch e { panic("{e}") }
    scene()
  })
}

test "a command that changes the store or evaluates waits its turn" with scenarios {
  command = each(
    "db load other.csv",
    "db load --replace other.csv",
    "db add Di Ed",
    "db remove Ann Bo",
    "db rename Ann Zoe",
    "db rules other.rules",
    "db run",
    "db run --restart",
    all_ancestors,
  )
  with_family(() => {
    write_file("other.csv", "parent,child\nDi,Ed\n")
    write_file("other.rules", "ancestor(a, d) if parent(d, a).")
    _ = output_of("db run --rounds 1")
    files = all_files()
    waiting = while_locked(() => {
      process = start_command(command)
      expect process.wait_for_exit(5s) is none and all_files() == files
      process
    })

    expect waiting.wait_for_exit(5s) == 0 and all_files() != files
  })
}

test "a command that only looks never waits" with scenarios {
  command = each("db status", "db records", "db loops", "db rules")
  with_family(() => {
    expect while_locked(() => start_command(command).wait_for_exit(5s)) == 0
  })
}
