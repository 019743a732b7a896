// The two ways that a command can fail, apart from an io.Error.

// Something is wrong in what the user wrote, and nothing was changed.
pub data Mistake { message: Text }

// A file in the store is missing, or doesn't hold what was written to it.
pub data Damaged { file: Text, remedy: Remedy }

pub table Remedy | advice: Str {
  reload_records | "load the records again, with --replace"
  reload_rules   | "set the rules again"
  restart        | "derive the facts again, with run --restart"
}
