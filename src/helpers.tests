// What the tests of the files of rows share.
import io
import ./inputs { Build }
import ./people { Person }
import ./runs { Positive, Run, Workspace }

// With so few people, rows often repeat or begin alike.
pub type Few = u32 where it < 6
pub type Tiny = Int where 1 <= it <= 4

// A test that doesn't run main has no build of its own.
pub const some_build: Build = [0; 8]

pub fn new_workspace(buffer_rows: Positive) -> Workspace {
  io.make_folders("facts")
  Workspace.new("facts", 7, buffer_rows, [])
}

pub fn sorted_rows(pairs: [(Few, Few)]) -> List<List<Person>> {
  var rows: List<List<Person>> = pairs.map(((a, b)) => copy [Person(a), Person(b)][..])
  rows.sort()
  rows.dedup()
  rows
}

pub fn write_run(edit space: Workspace, rows: [List<Person>]) -> Run? {
  var writer = space.writer(2)
  for row in rows { writer.push(row) }
  writer.finish()
}
