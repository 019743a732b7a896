// Keeps an evaluation's progress in the store, so that it survives a kill.
//
// A round is complete at the moment when its progress file replaces the one before. Its runs are
// made durable before that, and the runs that it no longer needs are only removed afterward.
import ./inputs { Inputs }
import ./progress { Progress }
import ./rounds { Round }
import ./runs { Positive, Workspace }
import ./store { Store }

// What an evaluation found in the store when it began.
pub type Start = nothing_saved | resumed | inputs_changed

// The store has to stay locked for as long as this is used.
pub type Evaluation {
  store: Store,
  pub readonly inputs: Inputs,
  pub readonly space: Workspace,
  pub readonly progress: Progress,
  pub readonly start: Start,
}

// Goes on from the last completed round if the records and rules are still the same, and otherwise
// starts over.
pub fn Evaluation.begin(store: Store, buffer_rows: Positive) -> Evaluation {
  inputs = Inputs.new(store.records(), store.rules())
  saved = store.progress()
  if saved is some(progress) and progress.fingerprint == inputs.fingerprint {
    // A command may have been killed before its progress was durable.
    store.sync()
    store.remove_runs_except(progress.all_runs())
    space = store.workspace(inputs.fingerprint, buffer_rows, progress.all_runs())
    return Evaluation { store, inputs, space, progress, start: :resumed }
  }

  // The old progress goes before its runs do, since the inputs might be changed back.
  store.forget_progress()
  store.remove_runs_except([])
  var space = store.workspace(inputs.fingerprint, buffer_rows, [])
  progress = rounds.first(edit space, inputs).progress
  commit(store, progress)
  start: Start = if saved is none { :nothing_saved } else { :inputs_changed }
  Evaluation { store, inputs, space, progress, start }
}

// Completes one more round.
pub fn Evaluation.advance(edit self) -> Round {
  round = rounds.next(edit @space, @inputs, @progress)
  commit(@store, round.progress)
  @progress = round.progress
  round
}

fn commit(store: Store, progress: Progress) {
  store.sync_run_names()
  store.save_progress(progress)
  store.remove_runs_except(progress.all_runs())
}
