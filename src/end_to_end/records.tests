// Loading and changing the records, and the names in them.
import system
import server/scenarios { run_command, write_file }
import /src/main { family, output_of, refusal, with_family }

test "records are added, removed and replaced" with scenarios {
  with_family(() => {
    expect output_of("db add 'Al the Old' Ann") == "the store has 4 records\n"
    expect output_of("db add Ann Bo") == "the store has 4 records\n"
    expect output_of("db remove Bo Cy") == "the store has 3 records\n"
    expect output_of("db records") == "parent,child\nAl the Old,Ann\nAnn,Bo\nCy,Di\n"
    expect output_of("db load --replace family.csv") == "the store has 3 records\n"
    expect output_of("db records") == family
  })
}

test "a mistake in the records changes nothing" with scenarios {
  with_family(() => {
    write_file("bad.csv", "parent,child\nEd,Flo\nEd,\n")
    expect run_command("db load bad.csv") == refusal(1, "bad.csv: line 3: a name can't be blank")
    expect run_command("db load lost.csv") == refusal(2, "lost.csv: no such file or folder")
    expect run_command("db remove Bo Ann")
      == refusal(1, "no record says that Bo is a parent of Ann")
    expect output_of("db records") == family
  })
}

test "a folder that's missing or isn't a store is refused" with scenarios {
  with_family(() => {
    for (folder, command) in [("typo", "records"), ("db/..", "run")] {
      expect run_command("{folder} {command}")
        == refusal(1, "there is no store at {folder}; load some records to make one")
    }

    expect output_of("db records") == family
  })
}

test "names keep their case, are trimmed and normalized, and sort by code point" with scenarios {
  with_family(() => {
    for child in ["ann", "E\u{301}o", "\u{c9}o", "'\u{a0}Zed '", "Zed", "\u{10400}", "\u{ff21}"] {
      _ = output_of("db add Di {child}")
    }

    expect output_of(`db query 'parent("Di", x)'`)
      == "Di,Zed\nDi,ann\nDi,\u{c9}o\nDi,\u{ff21}\nDi,\u{10400}\n"
    expect output_of("db query 'parent(x, \" E\u{301}o\")'") == "Di,\u{c9}o\n"
    expect run_command("db add Di 'E\u{85}d'")
      == refusal(1, "a name can't hold a line break or other control character")
  })
}

test "a name on the command line has to be UTF-8, as one in a file does" with scenarios {
  latin_1 = system.decode_file_name(concat(["Ren", [u8(0xe9)]]))
  command = each(
    "add Di {latin_1}",
    "add {latin_1} Ann",
    "remove Di {latin_1}",
    "rename Di {latin_1}",
    "rename {latin_1} Ed",
    "query 'parent(x, \"{latin_1}\")'",
  )
  with_family(() => {
    expect run_command("db {command}") == refusal(1, "the command line isn't UTF-8 text")
    expect output_of("db records") == family
  })
}
