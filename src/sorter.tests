import io
import random
import system { FakeDisk }
import ./helpers { Few, Tiny, new_workspace }

with Fs, Disk, FileInfo, FileControl = FakeDisk.new()

fn check_sorting(rows: [List<Person>], width: Positive, buffer_rows: Positive) {
  var space = new_workspace(buffer_rows), sorter = Sorter.new(width), seen = List<List<Person>>()
  for row in rows {
    sorter.push(edit space, row)
    expect sorter.buffer.size < buffer_rows * width and sorter.spills.size < max_spills
  }

  sorter.finish(edit space).each(row => seen.push(row))
  expect seen == Set.of(rows).keys().sorted()
  expect io.list_names("facts").is_empty()
}

test "rows come out in order, each once" (rows: List<[Few; 4]>, width: Tiny, buffer_rows: Tiny) {
  check_sorting(rows.map(row => row[..width].map(few => Person(few))), width, buffer_rows)
}

test "pairs of any size are sorted" (pairs: List<(Person, Person)>) {
  check_sorting(pairs.map(((a, b)) => copy [a, b][..]), 2, 1000)
}

test "spills are merged when there are many" {
  rows = List.filled_by(300, n => copy [u32(n * 7 % 11), u32(n * 5 % 23)][..])
  check_sorting(rows, 2, each(1, 3))
}

// How many rows a sort writes to its files, when it's given these.
fn rows_written(rows: [Person], buffer_rows: Positive) -> Int {
  var space = new_workspace(buffer_rows), sorter = Sorter.new(1), sizes = Map<Size, Size>()
  for row in rows {
    sorter.push(edit space, [row])
    for run in sorter.spills { sizes[run.number] = run.rows }
  }

  sizes.values().sum()
}

test "a sort of 4,000 buffers writes each row only a few times" {
  set_time_limit(120s)
  expect rows_written(List.filled_by(4000, n => Person(n)), 1) <= 4 * 4000
}

// Repeats make the spills uneven, and their merges smaller than their parts.
test "ten times the rows cost at most one more pass over them, however they repeat" {
  set_time_limit(120s)
  (buffer_rows, passes, percent_different) = (each(1, 4), each(1..=4), each(5, 50, 1000))
  count = buffer_rows * 3 * 10.pow(passes - 1)
  var rng = random.new(1)
  rows = List.filled_by(count, _ => Person(rng.below(1 + count * percent_different / 100)))
  expect rows_written(rows, buffer_rows) <= passes * count
}
