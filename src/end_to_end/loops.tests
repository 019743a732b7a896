// People who are their own ancestors.
import server/scenarios { CommandResult, run_command, write_file }
import /src/main { all_ancestors, ancestry, output_of, warnings, with_family, with_files }

test "a loop is reported as soon as it's made, and until it's mended" with scenarios {
  with_family(() => {
    expect run_command("db add Cy Bo").stderr == "kin: warning: Bo, Cy are their own ancestors\n"
    expect output_of("db loops")
      == "Bo, Cy are their own ancestors:\n  Bo is a parent of Cy\n  Cy is a parent of Bo\n"
    expect run_command("db remove Cy Bo").stderr == ""
    expect output_of("db loops") == ""
  })
}

test "a name with a comma isn't reported as two people" with scenarios {
  with_family(() => {
    _ = output_of("db add Di 'Ann, Queen'")
    expect run_command("db add 'Ann, Queen' Di").stderr
      == `kin: warning: "Ann, Queen", Di are their own ancestors` + "\n"
  })
}

test "each of two loops is listed and warned of, until it's mended" with scenarios {
  (three, one) = (`Al, Bo, "Cy, Jr" are their own ancestors`, "Ed is their own ancestor")
  with_files([], () => {
    write_file("f.csv", "parent,child\nAl,Bo\nBo,\"Cy, Jr\"\n\"Cy, Jr\",Al\nBo,Di\nEd,Ed\n")
    expect run_command("db load f.csv")
      == CommandResult { stdout: "the store has 5 records\n", stderr: warnings([three, one]) }
    expect output_of("db loops") == """
      {three}:
        Al is a parent of Bo
        Bo is a parent of "Cy, Jr"
        "Cy, Jr" is a parent of Al
      {one}:
        Ed is a parent of Ed

      """

    write_file("up.rules", ancestry)
    expect output_of("db rules up.rules") == "the store has 2 rules\n"
    expect run_command("db query 'ancestor(x, x)'") == CommandResult {
      stdout: "Al,Al\nBo,Bo\n\"Cy, Jr\",\"Cy, Jr\"\nEd,Ed\n",
      stderr: warnings([three, one]),
    }

    expect run_command("db remove 'Cy, Jr' Al")
      == CommandResult { stdout: "the store has 4 records\n", stderr: warnings([one]) }
  })
}

test "each command that changes the records or evaluates warns of each loop" with scenarios {
  command = each(
    "db load family.csv",
    "db add Di Ed",
    "db remove Cy Di",
    "db rename Di Ed",
    "db run",
    all_ancestors,
  )
  with_family(() => {
    for record in ["Ann Ann", "Cy Bo"] { _ = output_of("db add {record}") }
    expect run_command(command).stderr
      == "kin: warning: Ann is their own ancestor\nkin: warning: Bo, Cy are their own ancestors\n"
  })
}

test "a query over a loop ends, and names the people in it" with scenarios {
  with_family(() => {
    _ = output_of("db add Cy Bo")
    expect run_command("db query 'ancestor(x, x)'") == CommandResult {
      stdout: "Bo,Bo\nCy,Cy\n",
      stderr: "kin: warning: Bo, Cy are their own ancestors\n",
    }
  })
}
