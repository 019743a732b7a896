import ./records_csv

const dynasty = "parent,child\nAl,Bo\nAl II,Al\nAl,Al\nBo,Cy\n"

const house = """
  royal("Al").  royal("Al").  # "Kit" is only in a comment.
  house("Al", "Tudor").
  heir(x) if parent("Al", x) and not parent(x, "Al")
    and not royal("Di") and x != "Ed" and parent("Flo", _).
  """

fn records_in(text: Str) -> Records {
  var loaded = Records.new()
  loaded.add(records_csv.parse(text).records)
  loaded
}

fn outcome(old_name: Text, new_name: Text) -> Text {
  renamed = rename(records_in(dynasty), Rules.parse(house), old_name, new_name) catch e {
    return e.message
  }

  renamed.summary()
}

test outcome {
  "Al", "Zo"    => "changed 3 records and 4 rules"
  "Al", "al"    => "changed 3 records and 4 rules"
  "Al", "Kit"   => "changed 3 records and 4 rules"
  "Al II", "Zo" => "changed 1 record and 0 rules"
  "Tudor", "Zo" => "changed 0 records and 1 rule"
  "Di", "Zo"    => "changed 0 records and 1 rule"
  "Ed", "Zo"    => "changed 0 records and 1 rule"
  "Kit", "Zo"   => "nobody is named Kit"
  "royal", "Zo" => "nobody is named royal"
  "Zo", "Al"    => "nobody is named Zo"
  "Zo", "Zo"    => "nobody is named Zo"
  "Al", "Al"    => "somebody is already named Al"
  "Al", "Al II" => "somebody is already named Al II"
  "Tudor", "Cy" => "somebody is already named Cy"
  "Cy", "Tudor" => "somebody is already named Tudor"
  "Cy", "Di"    => "somebody is already named Di"
  "Cy", "Ed"    => "somebody is already named Ed"
  "Cy", "Flo"   => "somebody is already named Flo"
}

test "renamed records are sorted again" {
  renamed = rename(records_in(dynasty), Rules.parse(house), "Al", "Zo")
  expect records_csv.write(renamed.records) == "parent,child\nAl II,Zo\nBo,Cy\nZo,Bo\nZo,Zo\n"
}
