// Sorts any number of rows and drops the repeats, with a fixed amount of memory.
import sorted/numbers
import ./merge { Merge }
import ./people { Person }
import ./runs { Positive, Run, Workspace, total_rows }

// This bounds the files that are open at once.
const max_spills = 32

pub type Sorter {
  pub readonly width: Positive,
  buffer: List<Person> = [],  // The latest rows, end to end.
  spills: List<Run> = [],
}

pub fn Sorter.new(width: Positive) -> Sorter { Sorter { width } }

pub fn Sorter.is_empty(self) -> Bool { @buffer.is_empty() and @spills.is_empty() }

pub fn Sorter.push(edit self, edit space: Workspace, row: [Person]) {
  require row.size == @width

  @buffer.extend(row)
  if @buffer.size < space.buffer_rows * @width { return }
  sort_rows(edit @buffer, @width)

  // If most of the rows were repeats, there is room to go on.
  if @buffer.size > space.buffer_rows * @width / 2 { @spill(edit space) }
}

pub fn Sorter.finish(take self, edit space: Workspace) -> SortedRows {
  sort_rows(edit @buffer, @width)
  if @spills.is_empty() { return :in_memory(take @buffer, @width) }
  @spill(edit space)
  :on_disk(open_and_discard(space, @spills))
}

pub type SortedRows = in_memory(List<Person>, Positive) | on_disk(Merge)

pub fn SortedRows.each<E>(take self, visit: fn([Person]) fails E) {
  match take self {
    :in_memory(values, width) => for row in values.chunks(width) { visit(row) }
    :on_disk(merge) => merge.each_in_order([], visit)
  }
}

// The buffer has to be sorted.
fn Sorter.spill(edit self, edit space: Workspace) {
  var writer = space.writer(@width)
  for row in @buffer.chunks(@width) { writer.push(row) }
  @spills.push(writer.finish_spill())
  @buffer.clear()
  if @spills.size == max_spills { @merge_smaller_spills(edit space) }
}

fn Sorter.merge_smaller_spills(edit self, edit space: Workspace) {
  @spills.sort_by(run => -run.rows)

  // A larger spill waits until as many rows can join it, or it would be copied again and again.
  var start = @spills.size - 2
  while start > 0 and @spills[start - 1].rows <= total_rows(@spills[start..]) { start -= 1 }

  smaller = open_and_discard(space, @spills.split_off(start))
  var writer = space.writer(@width)
  smaller.each_in_order([], row => writer.push(row))
  @spills.push(writer.finish_spill())
}

fn open_and_discard(space: Workspace, spills: [Run]) -> Merge {
  merge = Merge.of(space, spills)
  for run in spills { space.discard(run) }
  merge
}

fn sort_rows(edit values: List<Person>, width: Positive) {
  if width == 2 { return sort_pairs(edit values) }
  var rows = values.chunks(width).list()
  rows.sort()
  rows.dedup()
  var sorted = List<Person>()
  for row in rows { sorted.extend(row) }
  values = sorted
}

// Most relations are between two people, and a pair sorts far faster as one number.
fn sort_pairs(edit values: List<Person>) {
  var pairs =
    List.filled_by(values.size / 2, at => { (u64(values[at * 2]) << 32) | u64(values[at * 2 + 1]) })
  numbers.sort_u64s(edit pairs)
  pairs.dedup()
  values.clear()
  for pair in pairs { values.extend([u32(pair >> 32), u32.wrap(pair)]) }
}
