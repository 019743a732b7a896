// Stores that another build left.
import random
import server/scenarios { CommandResult, remove_file, run_command, write_file }
import /src/main {
  all_ancestors, ancestry, output_of, records_damaged, refusal, round_lines, rules_damaged,
  set_rules_to, starts_over, with_family, with_files,
}
import ./world { World, random_options }

// Stores that other builds left, each with the records Al,Bo Bo,Cy Cy,Di and Xan,Cy. The first
// three are from before there were markers, and have rules by which Al's descendants are heirs.
//
//   paused      after round 1
//   finished    after the last round
//   other_plan  after round 1, by a build that joined in another order and so kept other indexes
//   mid_rename  by a rename of Al, who heads a house, to Zo, which was killed before records.bin
const earlier_stores = embed "stores/"

test "a store that another build paused or finished gives the right answers" with scenarios {
  store = each("paused", "finished", "other_plan")
  with_files(earlier_stores, () => {
    expect output_of("{store} query 'heir(p, c)'") == "Al,Bo\nBo,Cy\nCy,Di\n"
    expect run_command("{store} query 'parent(p, \"Cy\")'")
      == CommandResult { stdout: "Bo,Cy\nXan,Cy\n" }
  })
}

test "a rename that another build left unfinished has taken effect" with scenarios {
  with_files(earlier_stores, () => {
    renamed = "parent,child\nBo,Cy\nCy,Di\nXan,Cy\nZo,Bo\n"
    expect output_of("mid_rename records") == renamed
    expect output_of("mid_rename query 'house(x, _)'") == "Bo,Tudor\nCy,Tudor\nDi,Tudor\nZo,Tudor\n"
    expect output_of("mid_rename records") == renamed
  })
}

const upgraded = "kin: the program has changed, so evaluation starts over\n"

test "progress that doesn't say which build made it is from another program" with scenarios {
  store = each("paused", "finished", "other_plan")
  with_files(earlier_stores, () => {
    expect output_of("{store} status") == "out of date: the program has changed\n"
    expect run_command("{store} {each("run", "query 'heir(p, c)'")}").stderr == upgraded
  })
}

type Event = upgrade | new_record | new_rules | pause | query

test "the reason that's given for starting over is the true one" (events: [Event; 8])
    with scenarios {
  with_family(() => {
    _ = output_of("db run --rounds 1")
    var build = 0, evaluated_by = 0, has_changed = false
    for at, event in events {
      match event {
        :upgrade => {
          build = 1 - build
          scenarios.start_build(build, ["db", "records"])
        }
        :new_record => _ = output_of("db add Di Ed{at}")
        :new_rules => set_rules_to("{ancestry} # Draft {at}.")
        :pause | :query => {
          outcome = run_command(if event is :pause { "db run --rounds 1" } else { all_ancestors })
          expect outcome.stderr
            == if build != evaluated_by { upgraded } else if has_changed { starts_over } else { "" }
          evaluated_by = build
          has_changed = false
        }
      }

      if event is :new_record | :new_rules { has_changed = true }
      status = output_of("db status")
      expect (status == "out of date: the program has changed\n") == (build != evaluated_by)
      expect (status == "out of date: the records or rules have changed\n")
        == (build == evaluated_by and has_changed)
    }
  })
}

// Any build may differ from the last in what its progress means, so none may rely on another's.
test "after an upgrade, a store does just what a fresh one does" (seed: u64) with scenarios {
  set_time_limit(120s)
  has_not = each(false, true)
  var rng = random.new(seed)
  with_family(() => {
    world = World.random(edit rng, has_not)
    world.save()
    fresh = output_of("db run")
    _ = output_of("{random_options(edit rng)} run --restart --rounds {rng.below(5)}")

    scenarios.start_build(1, ["db", "records"])
    expect output_of("db status").starts_with("out of date")
    expect output_of("db run") == fresh
    expect round_lines(output_of("db run")).is_empty()  // It only starts over once.
    world.check_answers(edit rng, "db")
  })
}

test "an older store is protected whole by its next change" with scenarios {
  (change, lost) =
    (each("add Di Ed", "remove Al Bo", "rename Al Zo", "rules new.rules"), each("records", "rules"))
  with_files(earlier_stores, () => {
    write_file("new.rules", ancestry)
    _ = output_of("finished {change}")
    remove_file("finished/{lost}.bin")
    expect run_command("finished run")
      == refusal(3, if lost == "records" { records_damaged } else { rules_damaged })
  })
}

test "a store that never had records works, even an older one" with scenarios {
  // The last four bytes are the checksum.
  older = "royal(\"Al\").  # Draft 294.\nLL6k"
  with_files([("older/rules.bin", older)], () => {
    expect output_of("older query 'royal(x)'") == "Al\n"
    write_file("royal.rules", `royal("Al").`)
    expect output_of("saga rules royal.rules") == "the store has 1 rule\n"
    expect output_of("saga records") == "parent,child\n"
  })
}
