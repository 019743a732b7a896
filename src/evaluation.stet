// Keeps an evaluation's progress in the store, so that it survives a kill.
//
// A round is complete at the moment when its progress file replaces the one before. Its runs are
// made durable before that, and the runs that it no longer needs are only removed afterward.
import io
import ./inputs { Build, Inputs }
import ./progress { Change, Progress }
import ./rounds { Round }
import ./runs { Positive, Workspace }
import ./store { Store, Turn }

// What an evaluation found in the store when it began.
pub type Start = nothing_saved | resumed | started_over(Change)

// This holds the turn, so no other command can change the inputs or remove the runs while it lasts.
pub type Evaluation {
  turn: Turn,
  pub readonly inputs: Inputs,
  pub readonly space: Workspace,
  pub readonly progress: Progress,
  pub readonly start: Start,
}
  // An evaluation never holds progress that was made for other records or rules, or by another
  // build.
  claim @progress.fingerprint == @inputs.fingerprint

  // Its runs' checksums depend on the fingerprint too, so a run for other inputs is refused.
  claim @space.tag == little_endian(@inputs.fingerprint[..4])

// Goes on from the last completed round if the build, records and rules are still the same, and
// otherwise starts over. If it `restarts`, it doesn't read the progress, which may be damaged.
pub fn Evaluation.begin(
  take turn: Turn,
  build: Build,
  buffer_rows: Positive,
  restarts: Bool,
) -> Evaluation {
  claim if succeeds { result.inputs.build == build }
  claim if succeeds {
    last Store.records returned now and identical(now, result.inputs.records)
  }

  claim if succeeds {
    last Store.rules returned now and identical(now, result.inputs.rules)
  }

  // Progress for the same inputs is always taken up as it was saved, and never thrown away.
  claim if succeeds
      and last Store.progress returned some(saved)
      and saved.fingerprint == result.inputs.fingerprint {
    identical(result.progress, saved) and Turn.forget_progress never called
  }

  claim if succeeds { restarts != Store.progress called }

  // Nothing is thrown away if the records or rules are lost or damaged.
  claim before Turn.forget_progress(_) { Store.records returned _ and Store.rules returned _ }

  // No run is removed while a power loss could still bring back progress that lists it.
  claim before Turn.remove_runs_except(_, kept) {
    Turn.forget_progress returned _
      or (Turn.sync returned _
        and last Store.progress returned some(saved)
        and kept == saved.all_runs())
  }

  claim before rounds.first(_, _) { Turn.forget_progress returned _ }

  inputs = Inputs.new(build, turn.store.records(), turn.store.rules())
  saved = if restarts { none } else { turn.store.progress() }
  if saved is some(progress) and progress.fingerprint == inputs.fingerprint {
    // A command may have been killed before its progress was durable.
    turn.sync()
    turn.remove_runs_except(progress.all_runs())
    space = turn.workspace(inputs.fingerprint, buffer_rows, progress.all_runs())
    return Evaluation { turn, inputs, space, progress, start: :resumed }
  }

  // The old progress goes before its runs do, since the inputs might be changed back.
  turn.forget_progress()
  turn.remove_runs_except([])
  var space = turn.workspace(inputs.fingerprint, buffer_rows, [])
  progress = rounds.first(edit space, inputs).progress catch io.Error(e) { fail give_up(turn, e) }
  commit(turn, progress) catch io.Error(e) { fail give_up(turn, e) }
  start: Start = if saved is some(stale) {
    :started_over(stale.what_changed(inputs))
  } else {
    :nothing_saved
  }

  Evaluation { turn, inputs, space, progress, start }
}

pub fn Evaluation.is_finished(self) -> Bool { @progress.is_finished(@inputs.plan) }

pub spec fn Evaluation.work_left(self) -> Int { @progress.work_left(@inputs) }

// Completes one more round.
pub fn Evaluation.advance(edit self) -> Round {
  proved require not @is_finished()
  claim if succeeds { 0 <= @work_left() < (old self).work_left() }
  claim if succeeds { @progress.round == old @progress.round + 1 }
  claim if succeeds {
    last Turn.save_progress(_, saved) returned _ and identical(saved, @progress)
  }

  round = rounds.next(edit @space, @inputs, @progress) catch io.Error(e) { fail give_up(@turn, e) }
  commit(@turn, round.progress) catch io.Error(e) { fail give_up(@turn, e) }
  @progress = round.progress
  round
}

// Ends the turn.
pub fn Evaluation.end(take self) -> Inputs { take @inputs }

fn commit(turn: Turn, progress: Progress) {
  claim before Turn.save_progress(_, _) { Turn.sync_run_names returned _ }
  claim before io.remove(_, _) { Turn.save_progress returned _ }
  claim before Turn.remove_runs_except(_, kept) { kept == progress.all_runs() }

  turn.sync_run_names()
  turn.save_progress(progress)
  turn.remove_runs_except(progress.all_runs())
}

// A round that has filled the disk gives the room back, or not even a rule could be corrected. If
// that fails too, the first failure is still the one to report, and the next evaluation tries
// again.
fn give_up(turn: Turn, take failure: io.Error) -> io.Error {
  if failure.reason is :full {
    remove_unlisted_runs(turn) catch _ {}
  }

  failure
}

// This reads the progress again, since a save that failed may still have replaced it.
fn remove_unlisted_runs(turn: Turn) {
  claim before Turn.remove_runs_except(_, kept) {
    Turn.sync returned _
      and last Store.progress returned saved
      and (saved is not some(progress) or kept == progress.all_runs())
  }

  saved = turn.store.progress()
  turn.sync()
  turn.remove_runs_except(if saved is some(progress) { progress.all_runs() } else { [] })
}
