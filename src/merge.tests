import system { FakeDisk }
import ./helpers { Few, Tiny, new_workspace, sorted_rows, write_run }

with Fs, Disk, FileInfo, FileControl = FakeDisk.new()

type Parts = List<List<(Few, Few)>>

fn merge_of(parts: Parts, block_rows: Tiny) -> Merge {
  var space = new_workspace(block_rows), written = List<Run>()
  for pairs in parts {
    if write_run(edit space, sorted_rows(pairs)) is some(run) { written.push(run) }
  }

  Merge.of(space, written)
}

test "a merge visits each row once, in order" (parts: Parts, first: Few?, block_rows: Tiny) {
  key: List<Person> = if first is some(person) { [person] } else { [] }
  var seen = List<List<Person>>()
  merge_of(parts, block_rows).each_in_order(key, row => seen.push(row))
  expect seen
    == sorted_rows(parts.flat_map(pairs => pairs)).filter(row => first is none or row[0] == first)
}

test "a key finds all its rows, even twice" (parts: Parts, keys: List<Few>, block_rows: Tiny) {
  var merge = merge_of(parts, block_rows)
  rows = parts.flat_map(pairs => sorted_rows(pairs))
  for key in keys.sorted() {
    var seen = List<List<Person>>()
    merge.each_match([key], row => seen.push(row))
    expect seen == rows.filter(row => row[0] == key)
  }
}

test "a merge has the rows of all its runs" (parts: Parts, asked: List<(Few, Few)>, rows: Tiny) {
  var merge = merge_of(parts, rows)
  for (a, b) in asked.sorted() {
    expect merge.has([a, b]) == parts.any(pairs => pairs.has((a, b)))
  }
}
