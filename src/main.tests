// What the tests in end_to_end/ share. They run the real main on a simulated machine.
import server/scenarios { CommandResult, main_host, read_file_bytes, run_command, write_file }

pub const family = "parent,child\nAnn,Bo\nBo,Cy\nCy,Di\n"

pub const ancestry = """
  ancestor(a, d) if parent(a, d).
  ancestor(a, d) if parent(a, c) and ancestor(c, d).
  """

pub const all_ancestors = "db query 'ancestor(a, d)'"
pub const family_ancestors = "Ann,Bo\nAnn,Cy\nAnn,Di\nBo,Cy\nBo,Di\nCy,Di\n"

pub const family_rounds = [
  "round 1: 3 derived, 3 new\n",
  "round 2: 2 derived, 2 new\n",
  "round 3: 1 derived, 1 new\n",
  "round 4: 0 derived, 0 new\n",
]

pub const finished = "finished in round 4\n"
pub const starts_over = "kin: the records or rules have changed, so evaluation starts over\n"

pub const records_damaged =
  "the store's file records.bin is damaged; load the records again, with --replace"

pub const rules_damaged = "the store's file rules.bin is damaged; set the rules again"

// Runs a test's commands on a machine that has these files.
pub fn with_files(files: [(Str, [u8])], scene: fn()) {
  scenarios.run(main, autostart: false, files: files, scene: scene)
}

// Runs a test's commands on a machine whose store, db, has the family's records and those rules.
pub fn with_family(scene: fn()) {
  with_files([("family.csv", family)], () => {
    expect output_of("db load family.csv") == "the store has 3 records\n"
    set_rules_to(ancestry)
    scene()
  })
}

pub fn set_rules_to(text: Str) {
  write_file("new.rules", text)
  _ = output_of("db rules new.rules")
}

// Runs a command that has to succeed.
pub fn output_of(arguments: Str) -> Text {
  outcome = run_command(arguments)
  expect outcome.exit_code == 0
  outcome.stdout
}

pub fn round_lines(output: Str) -> List<Text> {
  output.lines().filter(line => line.starts_with("round")).map(line => copy line)
}

pub fn refusal(exit_code: Int, message: Str) -> CommandResult {
  CommandResult { exit_code, stderr: "kin: {message}\n" }
}

pub fn warnings(messages: [Text]) -> Text {
  messages.map(message => "kin: warning: {message}\n").join("")
}

pub fn all_files() -> Map<Text, List<u8>> { main_host().edit_disk(disk => copy disk.files) }

pub fn flip_a_bit(path: Str, position: Int) {
  var contents = read_file_bytes(path) else panic("{path} is missing")
  contents[position % contents.size] ^= 1
  write_file(path, contents)
}
