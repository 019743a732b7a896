// A run is a file of rows that are sorted, have no repeats and never change once they're written.
//
// A row is a fixed number of people, each a little-endian u32. Rows are grouped in blocks of equal
// size, apart from the last, so a block is found by its number. Each block ends in a checksum.
import bytes { Bytes }
import crc
import io
import ./failures { Damaged }
import ./people { Person }

part cursor

const max_block_rows = 512
const write_bytes = 1 << 18

pub type Positive = Size where it >= 1

pub type Run {
  pub readonly number: Size,
  pub readonly width: Positive,
  pub readonly rows: Size,
  block_rows: Positive,
}

pub Run is Bytes

pub fn Run.file_name(self) -> Text { "{@number}.run" }

pub fn total_rows(all: [Run]) -> Int { all.sum(run => run.rows) }

pub fn is_file_name(name: Str) -> Bool {
  name.strip_suffix(".run") is some(number) and number.to_u64() is not none
}

// The folder that holds one evaluation's runs.
pub type Workspace {
  folder: Path,
  // This goes into each checksum, so that another evaluation's file is refused.
  pub readonly tag: u32,
  pub readonly buffer_rows: Positive,  // How many rows one sort may hold in memory.
  next_number: Size,
}

// `existing` are the runs that the folder already has.
pub fn Workspace.new(folder: Path, tag: u32, buffer_rows: Positive, existing: [Run]) -> Workspace {
  claim every run in existing { run.number < result.next_number }

  next_number = existing.map(run => run.number + 1).max() else 0
  Workspace { folder, tag, buffer_rows, next_number }
}

fn Workspace.path(self, run: Run) -> Path { "{@folder}/{run.file_name()}" }

pub fn Workspace.discard(self, spill: Run) { io.remove(@path(spill), durable: false) }

// The checksum also covers where the block belongs, so one that's in the wrong place is refused.
fn checksum(tag: u32, run: Run, block: Size, contents: [u8]) -> u32 {
  place = crc.crc32c(crc.crc32c(tag, u64(run.number).le_bytes()), u64(block).le_bytes())
  crc.crc32c(place, contents)
}

pub type Writer {
  file: io.File,
  tag: u32,
  run: Run,
  unwritten: List<u8> = [],
  rows_in_block: Size = 0,
}

pub fn Workspace.writer(edit self, width: Positive) -> Writer {
  run = Run { number: @next_number, width, rows: 0, block_rows: min(@buffer_rows, max_block_rows) }
  @next_number += 1
  Writer { file: io.create_new(@path(run), none), tag: @tag, run }
}

// Each row has to sort after the one before.
pub fn Writer.push(edit self, row: [Person]) {
  require row.size == @run.width

  for person in row { @unwritten.put_le32(person) }
  @run.rows += 1
  @rows_in_block += 1
  if @rows_in_block == @run.block_rows {
    @end_block()
    if @unwritten.size >= write_bytes { @flush() }
  }
}

// Makes the run's contents durable, though not yet its name. Returns none if it has no rows.
pub fn Writer.finish(take self) -> Run? {
  claim if succeeds and result is not none { io.File.sync returned _ }
  claim before io.File.sync(_) { Writer.flush returned _ }

  if @run.rows == 0 { return none }
  @flush()
  @file.sync()
  @run
}

// Ends a run that is only needed within this round, and so needn't survive a crash.
pub fn Writer.finish_spill(take self) -> Run {
  @flush()
  (take @file).close()
  @run
}

fn Writer.end_block(edit self) {
  contents = @unwritten.last_items(@rows_in_block * @run.width * 4)
  sum = checksum(@tag, @run, (@run.rows - 1) / @run.block_rows, contents)
  @unwritten.put_le32(sum)
  @rows_in_block = 0
}

fn Writer.flush(edit self) {
  if @rows_in_block > 0 { @end_block() }
  @file.add(@unwritten)
  @unwritten.clear()
}
