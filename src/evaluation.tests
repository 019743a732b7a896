import system { FakeDisk }
import ./helpers { some_build }
import ./merge { Merge }
import ./people { Person }
import ./plan { Layout }
import ./records { Record, Records }
import ./rules { Rules }

// A folder with the ancestors of a line of four people, after this many rounds.
fn make_store(rounds_done: Size) {
  var line = Records.new()
  line.add(List.filled_by(3, n => Record { parent: "p{n}", child: "p{n + 1}" }))
  turn = Store.create("db").wait_for_turn()
  turn.save_records(line)
  turn.save_rules(Rules.parse("up(a, d) if parent(a, d). up(a, d) if parent(a, m) and up(m, d)."))
  var evaluation = Evaluation.begin(turn, some_build, 100, restarts: false)
  for _ in 0..rounds_done { _ = evaluation.advance() }
}

fn resume() -> Evaluation {
  Evaluation.begin(Store.open("db").wait_for_turn(), some_build, 100, restarts: false)
}

fn final_facts() -> List<List<Person>> {
  var evaluation = resume(), facts = List<List<Person>>()
  while not evaluation.is_finished() { _ = evaluation.advance() }
  runs = evaluation.progress.runs(Layout.main("up", 2), :either)
  Merge.of(evaluation.space, runs).each_in_order([], fact => facts.push(fact))
  facts
}

// The disk as a kill leaves it after this many of round 3's changes, or none if it has no more.
// That round merges two runs, so the progress before it lists files that the one after doesn't.
fn killed_in_round_3(changes: Size) -> FakeDisk? {
  var disk = FakeDisk.new()
  with Fs, Disk, FileInfo, FileControl = edit disk {
    make_store(2)
    var evaluation = resume()
    Disk.snapshot_at = changes
    _ = evaluation.advance()
  }

  if not disk.has_snapshot() { return none }
  var killed = disk.at_snapshot()
  killed.kill_process()
  killed
}

// A kill loses nothing, so it takes a later power loss to show what hadn't been synced.
test "a power loss while resuming from a kill loses no run that the progress lists" {
  set_time_limit(120s)
  var changes = 0
  while killed_in_round_3(changes) is some(killed) {
    for survived in 0..6 {
      for seed in 0..8 {
        var disk = copy killed
        with Fs, Disk, FileInfo, FileControl = edit disk {
          Disk.power_loss_after = survived
          { _ = resume() } catch io.Error(_) {}
          Disk.restart(seed)
          expect final_facts() == [[0, 1], [0, 2], [0, 3], [1, 2], [1, 3], [2, 3]]
        }
      }
    }

    changes += 1
  }

  expect changes > 10
}
