// The folder that holds a dynasty. Each small file in it is replaced whole, and ends in a checksum.
//
//   records.bin   the records
//   rules.bin     the text of the rules
//   progress.bin  the last completed round: which inputs it was for, and which runs hold its facts
//   facts/N.run   the runs
//   had-records   an empty marker, which tells a lost records.bin from one that was never saved
//   had-rules     the same, for rules.bin
//
// A rename may have to change two of these at once, which unfinished_rename.stet deals with.
import bytes { Bytes }
import crc
import io
import ./failures { Damaged, Mistake, Remedy }
import ./inputs { Fingerprint }
import ./progress { Progress }
import ./records { Records }
import ./rules { Rules }
import ./runs { Positive, Run, Workspace }

part unfinished_rename

// Anyone may read a store at any time. Only a Turn can change it.
pub type Store { folder: Path }

// No other command can change the store until this is dropped.
pub type Turn { pub readonly store: Store, _lock: io.Lock }

// The files that hold the user's own work, and so can't be derived again.
table Original | file: Str     | marker: Str   | remedy: Remedy {
  records      | "records.bin" | "had-records" | :reload_records
  rules        | "rules.bin"   | "had-rules"   | :reload_rules
}

fn Original.damaged(self) -> Damaged { Damaged { file: @file, remedy: @remedy } }

pub fn Store.create(folder: Path) -> Store {
  io.make_folders(folder)
  Store { folder }
}

// A command that only asks needs an existing store, so that a typo doesn't look like an empty one.
pub fn Store.open(folder: Path) -> Store {
  store = Store { folder }
  if not Original.all.any(original => store.has(original.file) or store.has(original.marker)) {
    fail Mistake { message: "there is no store at {folder}; load some records to make one" }
  }

  store
}

pub fn Store.wait_for_turn(take self) -> Turn {
  // Nothing is changed on top of a change that's half made.
  claim if succeeds {
    Store.unfinished_rename returned none or Turn.finish_rename returned _
  }

  claim before Store.unfinished_rename(_) { io.lock returned _ }
  claim before Turn.finish_rename(_, rename) {
    Turn.sync returned _ and last Store.unfinished_rename returned some(found) and found == rename
  }

  lock = io.lock("{@folder}/")
  turn = Turn { store: self, _lock: lock }
  if turn.store.unfinished_rename() is some(rename) {
    // The command that saved it was stopped, perhaps before it was durable.
    turn.sync()
    turn.finish_rename(rename)
  }

  turn
}

pub fn Store.records(self) -> Records {
  claim if succeeds {
    Store.unfinished_rename returned some(_)
      or Store.read(file: "records.bin") returned some(_)
      or Store.has(file: "had-records") returned false
  }

  if @unfinished_rename() is some(rename) { return rename.records }
  saved = @read_original(:records) else return Records.new()
  bytes.try_decode<Records>(saved) else fail Original.records.damaged()
}

pub fn Turn.save_records(self, records: Records) {
  claim if succeeds { has_saved(bytes.written(records)) }

  @save_original(:records, bytes.encode(records))
}

pub fn Store.rules(self) -> Rules {
  claim if succeeds {
    io.read returned _ or Store.has(file: "had-rules") returned false
  }

  saved = @read_original(:rules) else []
  damaged = Original.rules.damaged()
  text = decode_rules_text(saved) else fail damaged
  Rules.parse(text) catch _ { fail damaged }
}

// rules.bin holds either an unfinished rename or, as is usual, just the text.
fn decode_rules_text(saved: [u8]) -> Text? {
  if UnfinishedRename.decode(saved) is some(rename) { return rename.rules_text }
  try saved.utf8()
}

pub fn Turn.save_rules(self, rules: Rules) {
  claim if succeeds { has_saved(rules.text.bytes) }

  @save_original(:rules, copy rules.text.bytes)
}

// Reads records and rules that the store had at the same moment, for a command that has no turn.
//
// Watching rules.bin alone is enough. The records are read from one file, which is replaced whole.
// If rules.bin is the same before and after, then it held these rules when that file was read. Even
// a rename, which changes both, begins and ends by replacing rules.bin. This only misses rules that
// are changed and then changed back between the two looks.
pub fn Store.records_and_rules(self) -> (Records, Rules) {
  loop {
    earlier = @peek_for_rename()
    originals = (@records(), @rules())
    if @peek_for_rename() == earlier { return originals }
  }
}

pub fn Store.progress(self) -> Progress? {
  // Progress is read back just as it was saved, and is only missing if its file is.
  claim every saved: Progress {
    if last io.read returned contents and is_sealed(contents, saved) {
      succeeds and result == saved
    }
  }

  claim if succeeds and result is none { io.read failed io.Error { reason: :missing, .. } }

  saved = try @read("progress.bin", :restart)
  damaged = Damaged { file: "progress.bin", remedy: :restart }
  bytes.try_decode<Progress>(saved) else fail damaged
}

pub fn Turn.save_progress(self, progress: Progress) {
  claim if succeeds {
    last io.save(_, contents) returned _ and is_sealed(contents, progress)
  }

  @save("progress.bin", bytes.encode(progress))
}

pub fn Turn.forget_progress(self) {
  claim if succeeds { io.remove(durable: true) returned _ }

  io.remove("{@store.folder}/progress.bin")
}

// Makes the latest saves durable.
pub fn Turn.sync(self) {
  claim if succeeds { has_synced(@store.folder) }

  io.sync(@store.folder)
}

pub fn Turn.sync_run_names(self) {
  claim if succeeds { has_synced(@facts()) }

  io.sync(@facts())
}

spec fn has_synced(folder: Path) -> Bool {
  any io.sync(synced) returned _ { identical(synced, folder) }
}

pub fn Turn.workspace(
  self,
  fingerprint: Fingerprint,
  buffer_rows: Positive,
  existing: [Run],
) -> Workspace {
  claim if succeeds { io.make_folders(durable: true) returned _ }

  io.make_folders(@facts())
  Workspace.new(@facts(), fingerprint.load_le32(0), buffer_rows, existing)
}

// Clears away the runs that were merged into others, or were left by a round that didn't complete.
pub fn Turn.remove_runs_except(self, kept: [Run]) {
  claim before Turn.remove_run(_, name) {
    every run in kept { run.file_name() != name }
  }

  if not io.exists(@facts()) { return }
  kept_names = Set.of(kept.map(run => run.file_name()))
  for name in io.list_names(@facts()) {
    if runs.is_file_name(name) and not kept_names.has(name) { @remove_run(name) }
  }
}

fn Turn.remove_run(self, name: Str) { io.remove("{@facts()}/{name}", durable: false) }

fn Turn.facts(self) -> Path { "{@store.folder}/facts" }

// Whether a file's contents are this progress, followed by its checksum.
spec fn is_sealed(contents: [u8], progress: Progress) -> Bool {
  size = contents.size - 4
  size >= 0
    and bytes.spells(contents[..size], progress)
    and little_endian(contents[size..]) == crc.crc32c_of(0, contents[..size])
}

// Whether these bytes, followed by a checksum, have been saved durably.
spec fn has_saved(payload: [u8]) -> Bool {
  any io.save(_, contents, durable) returned _ {
    durable and contents.size == payload.size + 4 and contents[..payload.size] == payload
  }
}

// Returns none if the file has never been saved.
fn Store.read_original(self, original: Original) -> List<u8>? {
  // The marker is looked at first, since another command may be making the first save just now.
  was_saved = @has(original.marker)
  contents = @read(original.file, original.remedy)
  if was_saved and contents is none { fail original.damaged() }
  contents
}

// A marker comes after its file, so a first save that's stopped doesn't look like a loss. The other
// file gets one too, since the store may be from before there were markers.
fn Turn.save_original(self, original: Original, take contents: List<u8>) {
  claim before Turn.mark(_, marked) {
    Turn.save returned _ and Store.has(file: marked.file) returned true
  }

  @save(original.file, contents)
  for other in Original.all {
    if @store.has(other.file) and not @store.has(other.marker) { @mark(other) }
  }
}

fn Turn.mark(self, original: Original) { io.save("{@store.folder}/{original.marker}", []) }

fn Store.has(self, file: Str) -> Bool { io.exists("{@folder}/{file}") }

// Returns none if the file is missing.
fn Store.read(self, file: Str, remedy: Remedy) -> List<u8>? {
  claim if succeeds and result is not none { io.read returned _ }

  var contents = io.read("{@folder}/{file}") catch io.Error { reason: :missing, .. } { return none }
  size = contents.size - 4
  if size < 0 or contents.le32(size) != crc.crc32c(0, contents[..size]) {
    fail Damaged { file, remedy }
  }

  contents.truncate(size)
  contents
}

fn Turn.save(self, file: Str, take contents: List<u8>) {
  claim if succeeds { io.save(durable: true) returned _ }

  contents.put_le32(crc.crc32c(0, contents))
  io.save("{@store.folder}/{file}", contents)
}
