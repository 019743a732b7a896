// kin STORE COMMAND: the command line, and what each command prints.
import cli
import io
import system
import ./evaluation { Evaluation }
import ./failures { Damaged, Mistake }
import ./inputs { Inputs, this_build }
import ./loops
import ./names
import ./people { People }
import ./plan { Layout }
import ./query { Answers }
import ./records { Record, Records }
import ./records_csv { CsvFile }
import ./renaming { Renamed }
import ./rules { Rules }
import ./runs { Positive, Workspace, Writer }
import ./sorter { Sorter }
import ./store { Store, Turn }
import ./syntax
import ./warning { Warning }

// Keeps a dynasty's parentage records in the folder STORE, and answers questions about them.
data Options {
  store: cli.File,
  buffer: BufferRows = 1_000_000,  // how many rows one sort may hold in memory
  command: Command,
}

// Progress is only saved, and runs are only removed, in the order that evaluation.stet describes.
claim never uses Turn.save_progress except [evaluation.commit]
claim never uses Turn.forget_progress except [Evaluation.begin]
claim never uses Turn.remove_run except [Turn.remove_runs_except]

claim never uses Turn.remove_runs_except except [
  evaluation.commit,
  evaluation.remove_unlisted_runs,
  Evaluation.begin,
]

// Only a sort's own files go unsynced, or are removed in the middle of a round.
claim never uses Writer.finish_spill except [Sorter.spill, Sorter.merge_smaller_spills]
claim never uses Workspace.discard except [sorter.open_and_discard]

// The store is only changed in a turn, and what decides a change is read in that turn too.
claim never uses files except [
  files.read,
  Store.create,
  Store.wait_for_turn,
  Turn.save_records,
  Turn.save_rules,
  Turn.rename_in_both,
  Evaluation.begin,
  Evaluation.advance,
]

claim before Store.wait_for_turn(_) {
  not (Store.records called or Store.rules called or Store.progress called)
}

// Records are only saved by the functions whose claims say what they save.
claim never uses Turn.save_records except [add_and_save, remove_record, save_renamed]

// Progress is always judged by the build that's running.
claim before Inputs.new(build, _, _) { this_build returned build }

const print_bytes = 1 << 16  // Answers are printed in pieces of about this size.

type BufferRows = Int where 1 <= it <= u32.max_value()

type Command =
  | load(file: cli.File, Load)  // add the records in a CSV file with columns parent and child
  | add(parent: Text, child: Text)  // add one record
  | remove(parent: Text, child: Text)  // remove one record
  | rename(old_name: Text, new_name: Text)  // change someone's name in the records and the rules
  | records  // print the records as CSV
  | rules(file: cli.File?)  // replace the rules with those in a file, or print them
  | run(Run)  // derive all that follows from the rules, going on from the last completed round
  | query(pattern: Text, Query)  // print the facts that match, as in ancestor(x, "Ann")
  | status  // say how far evaluation has got, even while it is running
  | loops  // list the people who are their own ancestors, and the records at fault

data Load {
  replace: Bool,  // drop all the records that the store has now
}

data Run {
  rounds: Size?,  // pause after this many more rounds
  restart: Bool,  // throw away what has been derived so far
}

data Query {
  count: Bool,  // print only how many there are
}

Options is cli.Cli {
  store as "STORE", buffer as "--buffer ROWS", command as "COMMAND"
}

Load is cli.Cli
Run is cli.Cli
Query is cli.Cli

fn main() -> u8 {
  options = cli.read<Options>("kin") catch e { return cli.report(e) }
  dispatch(options.store.path(), options.command, options.buffer) catch failure {
    return match failure {
      Mistake(e) => report(1, e.message)
      io.Error(e) => report(2, e.unquoted())
      Damaged(e) => report(3, "the store's file {e.file} is damaged; {e.remedy.advice}")
    }
  }

  0
}

fn dispatch(folder: Path, command: Command, buffer_rows: Positive) {
  claim if command is :status | :records | :loops | :rules(none) { io.lock never called }
  claim Store.wait_for_turn.calls.size <= 1

  // A change is only confirmed once it's saved.
  claim before io.with_stdout(_) {
    match command {
      :load(_, _) | :add(_, _) | :remove(_, _) => Turn.save_records returned _
      :rules(some(_)) => Turn.save_rules returned _
      :rename(_, _) => save_renamed returned _
      else => true
    }
  }

  // Console doesn't say when output is lost, so the exit code couldn't either.
  claim never uses Console except [io.with_stdout]

  // A closed pipe ends the program, so loops are reported before anything is printed.
  claim before io.with_stdout(_) {
    command is :records | :rules(_) | :status | :loops or warn_of_loops returned _
  }

  claim if succeeds
      and command is :load(_, _)
        | :add(_, _)
        | :remove(_, _)
        | :rename(_, _)
        | :run(_)
        | :query(_, _) {
    warn_of_loops returned _
  }

  match command {
    :load(file, options) => load(folder, read_records(file), options.replace)
    :add(parent, child) => add_record(folder, typed_record(parent, child))
    :remove(parent, child) => remove_record(folder, typed_record(parent, child))
    :rename(old_name, new_name) => rename(folder, typed_name(old_name), typed_name(new_name))
    :records => print(records_csv.write(Store.open(folder).records()))
    :rules(some(file)) => set_rules(folder, read_rules(file))
    :rules(none) => print(Store.open(folder).rules().text)
    :run(run) => run_rounds(Store.open(folder), run, buffer_rows)
    :query(pattern, options) =>
      run_query(Store.open(folder), as_typed(pattern), options, buffer_rows)
    :status => print_status(Store.open(folder))
    :loops => print_loops(Store.open(folder).records())
  }
}

// An argument arrives with any bytes that aren't UTF-8 escaped, which would make up a new name.
fn as_typed(argument: Str) -> Text {
  system.raw_name_bytes(argument).into_text()
    else fail Mistake { message: "the command line isn't UTF-8 text" }
}

fn typed_name(name: Str) -> Text { names.parse_name(as_typed(name)) }

fn typed_record(parent: Str, child: Str) -> Record {
  records.parse_record(as_typed(parent), as_typed(child))
}

fn read_records(file: cli.File) -> CsvFile {
  text = io.read_text(file.path())
  records_csv.parse(text) catch e { fail Mistake { message: "{file.text()}: {e.message}" } }
}

// An empty file is what a failed pipe leaves. It's refused here and not by `Rules.parse`, since a
// store may already have empty rules.
fn read_rules(file: cli.File) -> Rules {
  claim if succeeds { result.text.chars.any(c => not c.is_space()) }

  text = io.read_text(file.path())
  if text.chars.all(c => c.is_space() or c == '\u{feff}') {
    fail Mistake {
      message: "{file.text()} is empty; to clear the rules, give a file with only a comment",
    }
  }

  Rules.parse(text) catch e { fail Mistake { message: "{file.text()}: {e.message}" } }
}

fn set_rules(folder: Path, rules: Rules) {
  // Empty input never erases the rules, or makes a store.
  proved require rules.text.chars.any(c => not c.is_space())

  Store.create(folder).wait_for_turn().save_rules(rules)
  warn_of_lone_variables(rules)
  print("the store has {rules.all.size.with_noun("rule", "rules")}\n")
}

fn load(folder: Path, take file: CsvFile, replaces: Bool) {
  turn = Store.create(folder).wait_for_turn()
  kept = add_and_save(turn, take file.records, replaces)
  for slip in file.warnings { warn(slip) }
  warn_of_loops(kept)
  confirm_records(kept)
}

fn add_record(folder: Path, take record: Record) {
  turn = Store.create(folder).wait_for_turn()
  kept = add_and_save(turn, [record], replaces: false)
  warn_of_loops(kept)
  confirm_records(kept)
}

// Returns all the records that the store then has.
fn add_and_save(turn: Turn, take more: List<Record>, replaces: Bool) -> Records {
  claim before Turn.save_records(_, saved) {
    every record: Record {
      saved.all.has(record)
        == ((old more).has(record)
          or (not replaces and last Store.records returned was and was.all.has(record)))
    }
  }

  var kept = if replaces { Records.new() } else { turn.store.records() }
  kept.add(more)
  turn.save_records(kept)
  kept
}

fn remove_record(folder: Path, record: Record) {
  claim before Turn.save_records(_, saved) {
    last Store.records returned was and every other: Record {
      saved.all.count_of(other) == was.all.count_of(other) - Int(other == record)
    }
  }

  turn = Store.open(folder).wait_for_turn()
  var kept = turn.store.records()
  if not kept.remove(record) {
    fail Mistake { message: "no record says that {record.parent} is a parent of {record.child}" }
  }

  turn.save_records(kept)
  warn_of_loops(kept)
  confirm_records(kept)
}

fn confirm_records(kept: Records) {
  print("the store has {kept.all.size.with_noun("record", "records")}\n")
}

fn rename(folder: Path, old_name: Text, new_name: Text) {
  // What's saved is a rename of what the store had, and one that's refused saves nothing.
  claim before save_renamed(_, saved) {
    last renaming.rename(records_were, rules_were, from, to) returned renamed
      and identical(saved, renamed)
      and (from, to) == (old_name, new_name)
      and last Store.records returned stored_records
      and identical(stored_records, records_were)
      and last Store.rules returned stored_rules
      and identical(stored_rules, rules_were)
  }

  claim never uses files except [files.read, Store.wait_for_turn, save_renamed]

  turn = Store.open(folder).wait_for_turn()
  renamed = renaming.rename(turn.store.records(), turn.store.rules(), old_name, new_name)
  save_renamed(turn, renamed)
  warn_of_loops(renamed.records)
  print("{renamed.summary()}\n")
}

// A store may never have had records or rules, and shouldn't come to miss them.
fn save_renamed(turn: Turn, renamed: Renamed) {
  // Neither is saved alone if the other has changed too.
  claim before Turn.save_records(_, _) { renamed.changed_rules == 0 }
  claim before Turn.save_rules(_, _) { renamed.changed_records == 0 }

  // All that has changed is saved.
  claim if succeeds {
    Turn.rename_in_both(records: renamed.records, rules: renamed.rules) returned _
      or (renamed.changed_rules == 0 and Turn.save_records(records: renamed.records) returned _)
      or (renamed.changed_records == 0 and Turn.save_rules(rules: renamed.rules) returned _)
  }

  if renamed.changed_rules == 0 {
    turn.save_records(renamed.records)
  } else if renamed.changed_records == 0 {
    turn.save_rules(renamed.rules)
  } else {
    turn.rename_in_both(renamed.records, renamed.rules)
  }
}

fn run_rounds(dynasty: Store, options: Run, buffer_rows: Positive) {
  // Unless a restart is asked for, it's for the evaluation to say whether the progress is stale.
  claim before Evaluation.begin(_, _, _, restarts) { restarts == options.restart }

  turn = dynasty.wait_for_turn()
  var evaluation = begin_evaluation(turn, buffer_rows, options.restart), completed = 0
  warn_of_names(evaluation.inputs, [])
  if evaluation.start is :resumed and not evaluation.is_finished() {
    print("resuming after round {evaluation.progress.round}\n")
  }

  while not evaluation.is_finished() and completed != options.rounds {
    decreases max(evaluation.work_left(), 0)

    round = evaluation.advance()
    completed += 1
    print("round {round.progress.round}: {round.derived} derived, {round.new_facts} new\n")
  }

  print("{evaluation.progress.summary(evaluation.inputs.plan)}\n")
}

fn run_query(dynasty: Store, pattern: Str, options: Query, buffer_rows: Positive) {
  claim before Evaluation.begin(_, _, _, restarts) { not restarts }
  claim before print(_) { Evaluation.end returned _ }

  atom = syntax.parse_query(pattern) catch e { fail Mistake { message: "the query: {e.message}" } }
  turn = dynasty.wait_for_turn()
  turn.store.rules().check_atom(atom)
  var evaluation = begin_evaluation(turn, buffer_rows, restarts: false)
  while not evaluation.is_finished() {
    decreases max(evaluation.work_left(), 0)

    _ = evaluation.advance()
  }

  answers = Answers.open(evaluation, atom)

  // The turn ends here, since whoever reads the answers may be slow, or running other commands.
  inputs = evaluation.end()
  warn_of_names(inputs, atom.terms)
  if options.count { print_count(answers) } else { print_answers(answers, inputs.people) }
}

fn print_count(take answers: Answers) {
  var count = 0
  answers.each(_ => count += 1)
  print("{count}\n")
}

fn print_answers(take answers: Answers, people: People) {
  cells = people.csv_cells()
  var lines = ""
  answers.each(fact => {
    for column, person in fact {
      lines.add(cells[person])
      lines.push(if column == fact.size - 1 { '\n' } else { ',' })
    }

    if lines.size >= print_bytes { print(replace(edit lines, "")) }
  })

  print(lines)
}

fn begin_evaluation(take turn: Turn, buffer_rows: Positive, restarts: Bool) -> Evaluation {
  evaluation = Evaluation.begin(turn, this_build(), buffer_rows, restarts)
  if evaluation.start is :started_over(change) {
    tell("{change.message}, so evaluation starts over")
  }

  warn_of_loops(evaluation.inputs.records)
  evaluation
}

// This takes no lock, so that it can watch a run. Each file that it reads is replaced whole.
fn print_status(dynasty: Store) {
  (kept, rules) = dynasty.records_and_rules()
  inputs = Inputs.new(this_build(), kept, rules)
  progress = dynasty.progress() else return print("not started\n")
  if progress.fingerprint != inputs.fingerprint {
    return print("out of date: {progress.what_changed(inputs).message}\n")
  }

  print("{progress.summary(inputs.plan)}\n")
  for relation, width in inputs.rules.widths {
    print("{relation}: {progress.count(Layout.main(relation, width), :either)}\n")
  }
}

fn print_loops(kept: Records) {
  io.with_stdout(add => for found in loops.find(kept) { add(found.details()) })
}

fn warn_of_loops(kept: Records) {
  for found in take loops.find(kept) { warn(:own_ancestors(found)) }
}

fn warn_of_names(inputs: Inputs, query: [syntax.Term]) {
  for name in inputs.unknown_names(query) { warn(:unknown_name(name)) }
}

fn warn_of_lone_variables(rules: Rules) {
  for rule in rules.all {
    for variable in rule.lone_variables() { warn(:lone_variable(rule.line, variable)) }
  }
}

// Unlike Console.print, this shows the text at once even in a pipe.
fn print(text: Str) { io.with_stdout(add => add(text)) }

fn warn(slip: Warning) { tell("warning: {slip.message()}") }

// Writes a line to standard error.
fn tell(message: Str) { io.print_error("kin: {message}") }

fn report(exit_code: u8, message: Str) -> u8 {
  tell(message)
  exit_code
}
