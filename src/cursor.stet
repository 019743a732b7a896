// Reads a run, with one block of it in memory.
part of runs

pub type Cursor {
  file: io.File,
  tag: u32,
  pub readonly run: Run,
  pub readonly position: Size = 0,  // The number of the current row.
  block: List<Person> = [],
  block_start: Size = 0,  // The number of the block's first row.
  block_end: Size = 0,
  raw: List<u8> = [],
}

pub fn Workspace.open(self, run: Run) -> Cursor {
  file = io.open(@path(run)) catch io.Error { reason: :missing, .. } { fail damaged(run) }
  var cursor = Cursor { file, tag: @tag, run }
  cursor.move_to(0)
  cursor
}

fn damaged(run: Run) -> Damaged {
  Damaged { file: "facts/{run.file_name()}", remedy: :restart }
}

pub fn Cursor.is_done(self) -> Bool { @position == @run.rows }

// The cursor mustn't be done.
pub fn Cursor.row(self) -> [Person] { @row_at(@position) }

pub fn Cursor.starts_with(self, key: [Person]) -> Bool {
  not @is_done() and @row()[..key.size] == key
}

pub fn Cursor.advance(edit self) { @move_to(@position + 1) }

pub fn Cursor.move_to(edit self, position: Size) {
  require position <= @run.rows

  @position = position
  if not (@block_start <= position < @block_end) and not @is_done() {
    @load(position / @run.block_rows)
  }
}

// Moves forward to the first row that isn't before the key, which may be just the start of a row.
pub fn Cursor.seek(edit self, key: [Person]) {
  if @is_done() or @row() >= key { return }
  if @row_at(@block_end - 1) < key {
    blocks = @run.rows.ceil_div(@run.block_rows)
    found = gallop(@position / @run.block_rows + 1, blocks, block => {
      @load(block)
      @row_at(@block_end - 1) < key
    })

    @move_to(if found == blocks { @run.rows } else { found * @run.block_rows })
    if @is_done() { return }
  }

  @position = gallop(@position, @block_end, position => @row_at(position) < key)
}

fn Cursor.row_at(self, position: Int) -> [Person] {
  start = (position - @block_start) * @run.width
  @block[start..start + @run.width]
}

fn Cursor.load(edit self, block: Size) {
  start = block * @run.block_rows
  end = min(start + @run.block_rows, @run.rows)
  size = (end - start) * @run.width * 4
  @raw.grow_to(size + 4, 0)
  offset = block * (@run.block_rows * @run.width * 4 + 4)
  if @file.read_at(offset, edit @raw[..size + 4]) != size + 4
      or @raw.load_le32(size) != checksum(@tag, @run, block, @raw[..size]) {
    fail damaged(@run)
  }

  @block.grow_to(size / 4, 0)
  decode(@raw[..size], edit @block[..size / 4])
  @block_start = start
  @block_end = end
}

fn decode(raw: [u8], edit values: [Person]) {
  require raw.size == values.size * 4

  for at in 0..values.size { values[at] = raw.load_le32(at * 4) }
}

// Returns the first number in start..end that isn't before the goal, or `end` if they all are. It's
// a binary search that takes doubling steps from `start` first, since the goal is usually near.
fn gallop<E>(start: Size, end: Size, is_before: fn(Size) -> Bool fails E) -> Size {
  require start <= end

  var low: Size = start, high: Size = end, step: Size = 1
  while low < high {
    probe = low + min(step - 1, (high - low) / 2)
    if is_before(probe) {
      low = probe + 1
      step = min(step * 2, end)
    } else {
      high = probe
    }
  }

  low
}
