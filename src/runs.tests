import system { FakeDisk }
import ./helpers { Few, Tiny, new_workspace, sorted_rows, write_run }

with Fs, Disk, FileInfo, FileControl = FakeDisk.new()

fn read_rows(space: Workspace, run: Run) -> List<List<Person>> {
  var cursor = space.open(run), rows = List<List<Person>>()
  while not cursor.is_done() {
    rows.push(cursor.row())
    cursor.advance()
  }

  rows
}

test "a run reads back as it was written" (pairs: List<(Few, Few)>, block_rows: Tiny) {
  var space = new_workspace(block_rows)
  rows = sorted_rows(pairs)
  written = write_run(edit space, rows)
  expect (if written is some(run) { read_rows(space, run) } else { [] }) == rows
}

test "a seek stops at the first row that isn't before the key" (
  pairs: List<(Few, Few)>,
  keys: List<(Few, Few?)>,
  block_rows: Tiny,
) {
  var space = new_workspace(block_rows)
  rows = sorted_rows(pairs + [(3, 3)])
  var cursor = space.open(try write_run(edit space, rows)), expected = 0
  for (first, second) in keys {
    key: List<Person> = if second is some(person) { [first, person] } else { [first] }
    cursor.seek(key)
    while expected < rows.size and rows[expected] < key { expected += 1 }
    expect cursor.position == expected
    expect cursor.is_done() or cursor.row() == rows[expected]
  }
}

test "a run that takes several writes can be searched" {
  var space = new_workspace(1000), writer = space.writer(2)
  for n in 0..40_000 { writer.push([u32(n * 2), u32.max_value()]) }
  var cursor = space.open(try writer.finish())
  for key in [1, 1022, 1023, 1024, 70_001, 79_998, 79_999] {
    cursor.seek([u32(key)])
    expect cursor.position == key.ceil_div(2)
  }
}

type Damage = flip(u8) | cut(u8) | swap_blocks | remove | another_run | another_evaluation

test "a damaged run is reported" (damage: Damage) {
  var space = new_workspace(2)
  run = try write_run(edit space, sorted_rows([(0, 1), (1, 2), (2, 3), (3, 4), (4, 5)]))
  var contents = io.read("facts/0.run")
  match damage {
    :flip(at) => contents[Int(at) % contents.size] ^= 1
    :cut(at) => contents.truncate(Int(at) % contents.size)
    :swap_blocks => contents = contents[20..40] + contents[..20] + contents[40..]
    :another_run => {
      _ = write_run(edit space, sorted_rows([(0, 2), (1, 3), (2, 4), (3, 5), (4, 0)]))
      contents = io.read("facts/1.run")
    }
    :another_evaluation => space.tag += 1
    :remove => {}
  }

  if damage is :remove { io.remove("facts/0.run") } else { io.save("facts/0.run", contents) }
  expect read_rows(space, run) fails Damaged { remedy: :restart, .. }
}
