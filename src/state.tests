// These tests break each rule in `State.rules` on purpose. The routes never do, so nothing else
// would notice if a rule were weakened or removed.
import sim
import ./corpus { LabeledText }
import ./corrections { Correction }
import ./report { Mistake, Place, Summary }

// Returns whether the rules let `team` make this edit, starting from a State in which Ann has
// batch "b0", and whatever `prepare` adds.
fn is_allowed_after(prepare: fn(edit State), team: Str, make_edit: fn(edit State)) -> Bool {
  var before = State {}
  put_batch(edit before, "ann", "b0")
  prepare(edit before)
  var after = copy before, tx = saved_state.fake_tx(team, Moment.epoch())
  make_edit(edit after)
  saved_state.run_rules(before, after, edit tx)
  tx.broken_rule is none
}

fn is_allowed(team: Str, make_edit: fn(edit State)) -> Bool {
  is_allowed_after(_ => {}, team, make_edit)
}

fn batch_of(text: Str) -> Batch { batch_with([File { name: "a.txt", label: "bug", text }]) }

fn batch_with(take files: List<File>) -> Batch {
  Batch { uploaded_at: Moment.epoch(), files: Compact(files) }
}

fn put_batch(edit state: State, team: Str, id: Str, text: Str = "crash") {
  state.batches.put((team, id), Private(team, batch_of(text)))
}

test "a team can change only its own batches" {
  expect is_allowed("ann", state => state.batches.remove(("ann", "b0")))
  expect is_allowed("ann", state => put_batch(edit state, "ann", "b1"))
  expect not is_allowed("bo", state => state.batches.remove(("ann", "b0")))
  expect not is_allowed("bo", state => put_batch(edit state, "ann", "b1"))
  expect not is_allowed(
    "bo",
    state => state.batches.put(("bo", "b1"), Private("ann", batch_of(""))),
  )
}

test "a batch is never edited" {
  expect not is_allowed("ann", state => put_batch(edit state, "ann", "b0", "other words"))
}

fn put_after_a_good_file(edit state: State, file: File) {
  batch = batch_with([File { name: "a.txt", label: "bug", text: "crash" }, file])
  state.batches.put(("ann", "b1"), Private("ann", batch))
}

// Expects that no change can save this file, but that one which was saved earlier blocks nothing.
fn expect_only_in_old_batches(file: File) {
  expect not is_allowed("ann", state => put_after_a_good_file(edit state, file))
  expect is_allowed_after(state => put_after_a_good_file(edit state, file), "ann", state => {
    put_batch(edit state, "ann", "b2")
    put_model(edit state, "ann", ModelEntry { ..pending, batches: ["b1"] })
  })

  expect is_allowed_after(
    state => put_after_a_good_file(edit state, file),
    "ann",
    state => state.batches.remove(("ann", "b1")),
  )
}

test "a new batch has no twin labels" {
  labels: List<Label> = ["\u{feff}bug", "bug\u{200b}", "cafe\u{301}"]
  for label in labels {
    expect_only_in_old_batches(File { name: "b.txt", label, text: "crash" })
  }
}

test "a new batch has no NUL bytes" (before: Text, after: Text) {
  expect_only_in_old_batches(File { name: "b.txt", label: "bug", text: "{before}\u{0}{after}" })

  text = "{before}{after}".replace("\u{0}", "")
  expect is_allowed("ann", state => put_batch(edit state, "ann", "b1", text))
}

test "a team's batches fit its quota" {
  expect is_allowed("ann", state => for i in 1..1_000 { put_batch(edit state, "ann", "b{i}") })
  expect not is_allowed("ann", state => for i in 1..1_001 { put_batch(edit state, "ann", "b{i}") })

  // The two files' names and labels take 16 bytes, and the first one's text takes 5.
  room = 64_000_000 - 21
  expect is_allowed("ann", state => put_batch(edit state, "ann", "b1", "x".repeat(room)))
  expect not is_allowed("ann", state => put_batch(edit state, "ann", "b1", "x".repeat(room + 1)))
}

fn receipt_for(batch: Str) -> Receipt {
  Receipt {
    files_hash: "",
    batch: BatchSummary { id: batch, uploaded_at: Moment.epoch(), file_count: 1, bytes: 5 },
  }
}

fn put_receipt(edit state: State, team: Str, batch: Str, key: Str = "k0") {
  state.receipts.put((team, key), Private(team, receipt_for(batch)))
}

test "a team can change only its own receipts" {
  (team, owner) = each(("ann", "ann"), ("ann", "bo"), ("bo", "ann"), ("bo", "bo"))
  is_added = is_allowed(team, state => {
    put_batch(edit state, team, "b1")
    state.receipts.put(("ann", "k0"), Private(owner, receipt_for("b1")))
  })

  expect is_added == (team == "ann" and owner == "ann")
  is_removed = is_allowed_after(
    state => put_receipt(edit state, "ann", "b0"),
    team,
    state => state.receipts.remove(("ann", "k0")),
  )

  expect is_removed == (team == "ann")
}

test "a receipt is saved only along with its batch" {
  batch = each("b0", "b1", "b2")
  is_added = is_allowed("ann", state => {
    put_batch(edit state, "ann", "b1")
    put_receipt(edit state, "ann", batch)
  })

  expect is_added == (batch == "b1")
}

const pending = ModelEntry { requested_at: Moment.epoch(), batches: ["b0"] }
const finished = ModelEntry { ..pending, status: :failed(:stopped) }

fn put_model(edit state: State, team: Str, entry: ModelEntry, id: Str = "m0") {
  state.models.put((team, id), Private(team, entry))
}

fn may_replace(earlier: ModelEntry, later: ModelEntry) -> Bool {
  is_allowed_after(
    state => put_model(edit state, "ann", earlier),
    "ann",
    state => put_model(edit state, "ann", later),
  )
}

test "a team can change only its own models" {
  expect is_allowed("ann", state => put_model(edit state, "ann", pending))
  expect not is_allowed("bo", state => put_model(edit state, "ann", pending))
  expect not is_allowed("bo", state => state.models.put(("bo", "m0"), Private("ann", pending)))
  expect not is_allowed_after(
    state => put_model(edit state, "ann", pending),
    "bo",
    state => state.models.remove(("ann", "m0")),
  )
}

fn may_add(entry: ModelEntry) -> Bool {
  is_allowed_after(
    state => {
      put_batch(edit state, "ann", "b1")
      put_batch(edit state, "bo", "b2")
    },
    "ann",
    state => put_model(edit state, "ann", entry),
  )
}

test "a new model is pending, and has some of its team's batches, each once" {
  expect may_add(ModelEntry { ..pending, batches: ["b0", "b1"] })
  expect not may_add(finished)
  refused: List<List<Text>> = [[], ["b0", "b0"], ["b0", "b1", "b0"], ["b0", "b2"], ["b3"]]
  for batches in refused { expect not may_add(ModelEntry { ..pending, batches }) }
}

test "a model keeps its batches, and never changes once it's finished" {
  expect may_replace(pending, finished)
  expect not may_replace(pending, ModelEntry { ..finished, batches: [] })
  expect not may_replace(finished, pending)
}

test "a model's batches are kept" {
  expect not is_allowed_after(
    state => put_model(edit state, "ann", finished),
    "ann",
    state => state.batches.remove(("ann", "b0")),
  )
}

test "a team's models fit its quota" {
  expect is_allowed(
    "ann",
    state => for i in 0..1_000 { put_model(edit state, "ann", pending, "m{i}") },
  )
  expect not is_allowed(
    "ann",
    state => for i in 0..1_001 { put_model(edit state, "ann", pending, "m{i}") },
  )
}

// Gives the batch's one file these labels in turn, each with its id, and drops no earlier one.
fn put_corrections(edit state: State, team: Str, labels: [(Str, Str)], batch: Str = "b0") {
  history = labels.map(((id, label)) => Correction { id, label })
  added_bytes = (history.last()?.label else "bug").size - "bug".size
  corrected = Corrections { of_file: Compact(Map.of_pairs([(1, history)])), added_bytes }
  state.corrections.put((team, batch), Private(team, corrected))
}

test "a team can change only its own corrections" {
  (team, owner) = each(("ann", "ann"), ("ann", "bo"), ("bo", "ann"), ("bo", "bo"))
  is_added =
    is_allowed(team, state => state.corrections.put(("ann", "b0"), Private(owner, Corrections {})))
  expect is_added == (team == "ann" and owner == "ann")
}

test "corrections last just as long as their batch" {
  expect not is_allowed("ann", state => put_corrections(edit state, "ann", [("c", "spam")], "b1"))
  (drops_batch, drops_corrections) = (each(false, true), each(false, true))
  is_removed = is_allowed_after(
    state => put_corrections(edit state, "ann", [("c", "spam")]),
    "ann",
    state => {
      if drops_batch { state.batches.remove(("ann", "b0")) }
      if drops_corrections { state.corrections.remove(("ann", "b0")) }
    },
  )

  expect is_removed == (drops_batch == drops_corrections)
}

test "a correction gives no twin label" {
  expect is_allowed("ann", state => put_corrections(edit state, "ann", [("c", "caf\u{e9}")]))
  for label in ["\u{feff}bug", "bug\u{200b}", "cafe\u{301}"] {
    expect not is_allowed("ann", state => put_corrections(edit state, "ann", [("c", label)]))
  }
}

// The model "m0" was asked for after the correction "c", and before "x".
fn may_correct_under_a_model(labels: [(Str, Str)]) -> Bool {
  is_allowed_after(
    state => {
      put_corrections(edit state, "ann", [("b", "junk"), ("c", "spam")])
      put_model(edit state, "ann", each(pending, finished))
    },
    "ann",
    state => put_corrections(edit state, "ann", labels),
  )
}

test "a model's files keep the labels that it was asked for with" {
  expect may_correct_under_a_model([("c", "spam"), ("x", "billing")])
  expect not may_correct_under_a_model([("x", "billing")])
  expect not may_correct_under_a_model([("c", "spam"), ("d", "billing")])
}

test "a corrected file counts toward the quota with its latest label" {
  label = each("b", "bug", "billing")
  spare = each(0, -1)
  text = "x".repeat(64_000_000 - 18 - label.size - spare)
  fits = is_allowed_after(
    state => put_batch(edit state, "ann", "b1", text),
    "ann",
    state => put_corrections(edit state, "ann", [("c", "a longer label"), ("d", label)]),
  )

  expect fits == (spare == 0)
}

fn put_report(edit state: State, team: Str, status: ReportStatus = :pending, id: Str = "m0") {
  state.reports.put((team, id), Private(team, status))
}

fn put_model_and_report(edit state: State, status: ReportStatus = :pending) {
  put_model(edit state, "ann", finished)
  put_report(edit state, "ann", status)
}

test "a team can change only its own reports" {
  (team, owner) = each(("ann", "ann"), ("ann", "bo"), ("bo", "ann"), ("bo", "bo"))
  is_added = is_allowed_after(
    state => put_model(edit state, "ann", finished),
    team,
    state => state.reports.put(("ann", "m0"), Private(owner, ReportStatus.pending)),
  )

  expect is_added == (team == "ann" and owner == "ann")
  is_removed = is_allowed_after(
    state => put_model_and_report(edit state),
    team,
    state => state.reports.remove(("ann", "m0")),
  )

  expect is_removed == (team == "ann")
}

fn may_replace_report(earlier: ReportStatus, later: ReportStatus) -> Bool {
  is_allowed_after(
    state => put_model_and_report(edit state, earlier),
    "ann",
    state => put_report(edit state, "ann", later),
  )
}

fn ready_with(files: Int) -> ReportStatus {
  summary = Summary { files, right: 0, labels: [], confusions: [], leads: [] }
  :ready(Compact(Report { summary, mistakes: [] }))
}

test "a ready report never changes" {
  expect may_replace_report(:pending, ready_with(2))
  expect may_replace_report(:failed(:stopped), :pending)
  expect not may_replace_report(ready_with(2), ready_with(3))
  expect not may_replace_report(ready_with(2), :pending)
}

test "no report outlasts its model" {
  expect not is_allowed("ann", state => put_report(edit state, "ann"))
  expect not is_allowed_after(
    state => put_model_and_report(edit state),
    "ann",
    state => state.models.remove(("ann", "m0")),
  )
}

fn may_remove(batch_count: Int, model_count: Int, report_count: Int = 0) -> Bool {
  is_allowed_after(
    state => for i in 1..10 {
      put_batch(edit state, "ann", "b{i}")
      put_model(edit state, "ann", pending, "m{i}")
      if i <= report_count { put_report(edit state, "ann", id: "m{i}") }
    },
    "ann",
    state => {
      for i in 1..=batch_count { state.batches.remove(("ann", "b{i}")) }
      for i in 1..=model_count { state.models.remove(("ann", "m{i}")) }
      for i in 1..=report_count { state.reports.remove(("ann", "m{i}")) }
    },
  )
}

test "a change removes only a few rows" {
  expect may_remove(5, 0) and may_remove(0, 5)
  expect not may_remove(6, 0) and not may_remove(0, 6) and not may_remove(3, 3)
  expect may_remove(0, 2, 3) and not may_remove(0, 3, 3)
}

test "a removed team's rows are deleted, and nobody else's are" {
  var state = State {}, tx = saved_state.fake_tx("ann", Moment.epoch())
  for team in ["ann", "bo"] {
    put_batch(edit state, team, "b0")
    put_model(edit state, team, pending)
    put_report(edit state, team)
    put_receipt(edit state, team, "b0")
    put_corrections(edit state, team, [("c", "spam")])
  }

  for i in 1..each(1..12) {
    put_batch(edit state, "ann", "b{i}")
    if i % 3 > 0 { put_corrections(edit state, "ann", [("c", "spam")], "b{i}") }
  }

  model_count = each(1..12)
  for i in 1..model_count { put_model(edit state, "ann", pending, "m{i}") }
  for i in 1..each(1..=model_count) { put_report(edit state, "ann", id: "m{i}") }
  var has_more = true
  while has_more {
    before = copy state
    has_more = state.remove_some_rows(edit tx, "ann")
    saved_state.run_rules(before, state, edit tx)
    expect tx.broken_rule is none
  }

  expect state.batches.all().keys() == [("bo", "b0")]
  expect state.models.all().keys() == [("bo", "m0")]
  expect state.reports.all().keys() == [("bo", "m0")]
  expect state.corrections.all().keys() == [("bo", "b0")]
  expect state.receipts.all().keys() == [("bo", "k0")]
}

test "all of a removed team's receipts are deleted, however many it has" {
  var state = State {}, tx = saved_state.fake_tx("ann", Moment.epoch())
  for i in 0..each(199, 200, 201, 450) { put_receipt(edit state, "ann", "b0", "k{i}") }
  while state.remove_some_rows(edit tx, "ann") {}
  expect state.receipts.size() == 0
}

type RowKind = batch | corrections | model | report

// Gives Ann a row of this kind, with this many of whatever it holds.
fn put_row_of_size(edit state: State, kind: RowKind, size: Size) {
  text = List.filled_by(size, at => "word{at}").join(" ")
  match kind {
    :batch => put_batch(edit state, "ann", "b0", text)
    :corrections => put_corrections(edit state, "ann", List.filled(size, ("c"[..], "spam"[..])))
    :model => {
      counted = model.train([LabeledText { label: "bug", text }], size) else panic("it fits")
      trained = Trained { model: Compact(counted), fingerprint: "", export_bytes: 0 }
      put_model(edit state, "ann", ModelEntry { ..pending, status: :ready(trained) })
    }
    :report => {
      mistake = Mistake { place: Place { batch: "b0", file: 1 }, chosen: "bug", lead: 0 }
      summary = Summary { files: size, right: 0, labels: [], confusions: [], leads: [] }
      made = Report { summary, mistakes: List.filled(size, mistake) }
      put_model_and_report(edit state, :ready(Compact(made)))
    }
  }
}

fn memory_to_remove(kind: RowKind, size: Size) -> Int {
  var before = State {}, tx = saved_state.fake_tx("ann", Moment.epoch())
  put_batch(edit before, "ann", "b0")
  put_row_of_size(edit before, kind, size)
  var after = copy before
  sim.bytes_allocated(() => {
    _ = after.remove_some_rows(edit tx, "ann")
    saved_state.run_rules(before, after, edit tx)
  })
}

// A server that's full has only a little memory for each change.
test "removing a row takes no more memory however large it is" {
  kind = each(RowKind.all)
  expect memory_to_remove(kind, 50_000) == memory_to_remove(kind, 1)
}
