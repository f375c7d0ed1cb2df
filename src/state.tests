// What the tests in state/ share. Those break each rule in `State.rules` on purpose. The routes
// never do, so nothing else would notice if a rule were weakened or removed.
import ./corrections { Correction }

// Returns whether the rules let `team` make this edit, starting from a State in which Ann has
// batch "b0", and whatever `prepare` adds.
fn is_allowed_after(prepare: fn(edit State), team: Str, make_edit: fn(edit State)) -> Bool {
  var before = State {}
  put_batch(edit before, "ann", "b0")
  prepare(edit before)
  var after = copy before, tx = saved_state.fake_tx(team, Moment.epoch())
  make_edit(edit after)
  saved_state.run_rules(before, after, edit tx)
  tx.broken_rule is none
}

fn is_allowed(team: Str, make_edit: fn(edit State)) -> Bool {
  is_allowed_after(_ => {}, team, make_edit)
}

fn batch_of(text: Str) -> Batch { batch_with([File { name: "a.txt", label: "bug", text }]) }

fn batch_with(take files: List<File>) -> Batch {
  Batch { uploaded_at: Moment.epoch(), files: Compact(files) }
}

fn put_batch(edit state: State, team: Str, id: Str, text: Str = "crash") {
  state.batches.put((team, id), Private(team, batch_of(text)))
}

fn receipt_for(batch: Str) -> Receipt {
  Receipt {
    files_hash: "",
    batch: BatchSummary { id: batch, uploaded_at: Moment.epoch(), file_count: 1, bytes: 5 },
  }
}

fn put_receipt(edit state: State, team: Str, batch: Str, key: Str = "k0") {
  state.receipts.put((team, key), Private(team, receipt_for(batch)))
}

const pending = ModelEntry { requested_at: Moment.epoch(), batches: ["b0"] }
const finished = ModelEntry { ..pending, status: :failed(:stopped) }

fn put_model(edit state: State, team: Str, entry: ModelEntry, id: Str = "m0") {
  state.models.put((team, id), Private(team, entry))
}

// Gives the batch's one file these labels in turn, each with its id, and drops no earlier one.
fn put_corrections(edit state: State, team: Str, labels: [(Str, Str)], batch: Str = "b0") {
  history = labels.map(((id, label)) => Correction { id, label })
  added_bytes = (history.last()?.label else "bug").size - "bug".size
  corrected = Corrections { of_file: Compact(Map.of_pairs([(1, history)])), added_bytes }
  state.corrections.put((team, batch), Private(team, corrected))
}

fn put_report(edit state: State, team: Str, status: ReportStatus = :pending, id: Str = "m0") {
  state.reports.put((team, id), Private(team, status))
}

fn put_model_and_report(edit state: State, status: ReportStatus = :pending) {
  put_model(edit state, "ann", finished)
  put_report(edit state, "ann", status)
}
