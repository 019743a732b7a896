// Setting and clearing the rules, and input that's empty.
import server/scenarios {
  CommandResult, check_all_or_nothing, main_host, power_loss, run_command, write_file,
}
import /src/main {
  all_ancestors, all_files, ancestry, family_ancestors, output_of, refusal, set_rules_to,
  with_family,
}

test "rules are replaced whole, unless the new ones have a mistake" with scenarios {
  with_family(() => {
    write_file("bad.rules", "heir(x) if royal(x).")
    expect run_command("db rules bad.rules")
      == refusal(1, "bad.rules: line 1: no rule defines royal")
    expect output_of("db rules") == ancestry

    write_file("good.rules", `royal("Ann").`)
    check_all_or_nothing("db rules good.rules", reads: ["db rules"])
  })
}

test "a file that has only a comment clears the rules" with scenarios {
  with_family(() => {
    _ = output_of(all_ancestors)
    write_file("none.rules", "# No rules for now.\n")
    expect output_of("db rules none.rules") == "the store has 0 rules\n"
  })
}

test "the last record and the last rule can be taken away" with scenarios {
  with_family(() => {
    write_file("none.csv", "parent,child\n")
    _ = output_of("db load --replace none.csv")
    set_rules_to("# None.")
    power_loss()
    expect output_of("db records") == "parent,child\n" and output_of("db rules") == "# None."
    expect run_command(all_ancestors) == refusal(1, "no rule defines ancestor")
  })
}

test "a store that already has empty rules still works" with scenarios {
  with_family(() => {
    write_file("db/rules.bin", [u8(0); 4])  // This is the checksum of no bytes.
    expect run_command("db rules") == CommandResult {}
    expect output_of("db rename Di Ed") == "changed 1 record and 0 rules\n"
    expect output_of(`db query 'parent("Cy", c)'`) == "Cy,Ed\n"
  })
}

test "a file that's empty or only white space doesn't erase the rules" with scenarios {
  with_family(() => {
    write_file("blank.rules", each("", " \n"))
    expect run_command("db rules blank.rules")
      == refusal(1, "blank.rules is empty; to clear the rules, give a file with only a comment")
    expect output_of("db rules") == ancestry and output_of(all_ancestors) == family_ancestors
  })
}

table Blank       | text: Str {
  space           | " "
  tab             | "\t"
  lf              | "\n"
  cr              | "\r"
  form_feed       | "\u{c}"
  no_break        | "\u{a0}"
  byte_order_mark | "\u{feff}"
}

test "input that has nothing in it changes no store, and makes none" (blanks: List<Blank>)
    with scenarios {
  with_family(() => {
    write_file("blank", blanks.map(blank => blank.text).join(""))
    files = all_files()
    for folder in ["db", "new"] {
      for command in ["rules", "load", "load --replace"] {
        outcome = run_command("{folder} {command} blank")
        expect outcome.exit_code == 1 and outcome.stdout == "" and all_files() == files
        expect command != "rules" or outcome.stderr.contains("is empty")
      }
    }

    expect not main_host().edit_disk(disk => disk.is_folder("new"))
  })
}
