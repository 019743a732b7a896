// Reads several runs as if they were one.
import ./people { Person }
import ./runs { Cursor, Run, Workspace }

// The runs' files are open, so it doesn't matter if they are removed.
pub type Merge { cursors: List<Cursor> }

pub fn Merge.empty() -> Merge { Merge { cursors: [] } }

pub spec fn Merge.runs(self) -> [Run] { @cursors.map(cursor => cursor.run) }

pub fn Merge.of(space: Workspace, runs: [Run]) -> Merge {
  claim if succeeds { result.runs() == runs }

  Merge { cursors: runs.map(run => space.open(run)) }
}

// Visits the rows that start with the key, in order, and each once however many runs have it.
pub fn Merge.each_in_order<E>(take self, key: [Person], visit: fn([Person]) fails E) {
  var cursors = take @cursors, waiting = Heap<Int>(), previous = List<Person>()
  for edit cursor in cursors { cursor.seek(key) }
  for at, cursor in cursors {
    if cursor.starts_with(key) { waiting.push(at, (a, b) => is_ahead(cursors, a, b)) }
  }

  while waiting.peek() is some(peeked) {
    first: Int = peeked
    row = cursors[first].row()
    if row != previous {
      visit(row)
      previous.clear()
      previous.extend(row)
    }

    cursors[first].advance()
    if cursors[first].starts_with(key) {
      waiting.replace_first(first, (a, b) => is_ahead(cursors, a, b))
    } else {
      waiting.pop((a, b) => is_ahead(cursors, a, b))
    }
  }
}

fn is_ahead(cursors: [Cursor], a: Int, b: Int) -> Bool { cursors[a].row() < cursors[b].row() }

// Visits the rows that start with the key, a run at a time. No key may sort before an earlier one.
pub fn Merge.each_match<E>(edit self, key: [Person], visit: fn([Person]) fails E) {
  for edit cursor in @cursors {
    cursor.seek(key)
    first_match = cursor.position
    while cursor.starts_with(key) {
      visit(cursor.row())
      cursor.advance()
    }

    cursor.move_to(first_match)  // The next key may be the same.
  }
}

// Whether some row is this one, or starts with it. No row may sort before an earlier one that was
// asked about.
pub fn Merge.has(edit self, row: [Person]) -> Bool {
  claim @runs() == (old self).runs()

  for edit cursor in @cursors {
    cursor.seek(row)
    if cursor.starts_with(row) { return true }
  }

  false
}
