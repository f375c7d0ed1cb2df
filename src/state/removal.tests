import sim
import ../corpus { LabeledText }
import ../report { Mistake, Place, Summary }

fn may_remove(batch_count: Int, model_count: Int, report_count: Int = 0) -> Bool {
  is_allowed_after(
    state => for i in 1..10 {
      put_batch(edit state, "ann", "b{i}")
      put_model(edit state, "ann", pending, "m{i}")
      if i <= report_count { put_report(edit state, "ann", id: "m{i}") }
    },
    "ann",
    state => {
      for i in 1..=batch_count { state.batches.remove(("ann", "b{i}")) }
      for i in 1..=model_count { state.models.remove(("ann", "m{i}")) }
      for i in 1..=report_count { state.reports.remove(("ann", "m{i}")) }
    },
  )
}

test "a change removes only a few rows" {
  expect may_remove(5, 0) and may_remove(0, 5)
  expect not may_remove(6, 0) and not may_remove(0, 6) and not may_remove(3, 3)
  expect may_remove(0, 2, 3) and not may_remove(0, 3, 3)
}

test "a removed team's rows are deleted, and nobody else's are" {
  var state = State {}, tx = saved_state.fake_tx("ann", Moment.epoch())
  for team in ["ann", "bo"] {
    put_batch(edit state, team, "b0")
    put_model(edit state, team, pending)
    put_report(edit state, team)
    put_receipt(edit state, team, "b0")
    put_corrections(edit state, team, [("c", "spam")])
  }

  for i in 1..each(1..12) {
    put_batch(edit state, "ann", "b{i}")
    if i % 3 > 0 { put_corrections(edit state, "ann", [("c", "spam")], "b{i}") }
  }

  model_count = each(1..12)
  for i in 1..model_count { put_model(edit state, "ann", pending, "m{i}") }
  for i in 1..each(1..=model_count) { put_report(edit state, "ann", id: "m{i}") }
  var has_more = true
  while has_more {
    before = copy state
    has_more = state.remove_some_rows(edit tx, "ann")
    saved_state.run_rules(before, state, edit tx)
    expect tx.broken_rule is none
  }

  expect state.batches.all().keys() == [("bo", "b0")]
  expect state.models.all().keys() == [("bo", "m0")]
  expect state.reports.all().keys() == [("bo", "m0")]
  expect state.corrections.all().keys() == [("bo", "b0")]
  expect state.receipts.all().keys() == [("bo", "k0")]
}

test "all of a removed team's receipts are deleted, however many it has" {
  var state = State {}, tx = saved_state.fake_tx("ann", Moment.epoch())
  for i in 0..each(199, 200, 201, 450) { put_receipt(edit state, "ann", "b0", "k{i}") }
  while state.remove_some_rows(edit tx, "ann") {}
  expect state.receipts.size() == 0
}

type RowKind = batch | corrections | model | report

// Gives Ann a row of this kind, with this many of whatever it holds.
fn put_row_of_size(edit state: State, kind: RowKind, size: Size) {
  text = List.filled_by(size, at => "word{at}").join(" ")
  match kind {
    :batch => put_batch(edit state, "ann", "b0", text)
    :corrections => put_corrections(edit state, "ann", List.filled(size, ("c"[..], "spam"[..])))
    :model => {
      counted = model.train([LabeledText { label: "bug", text }], size) else panic("it fits")
      trained = Trained { model: Compact(counted), fingerprint: "", export_bytes: 0 }
      put_model(edit state, "ann", ModelEntry { ..pending, status: :ready(trained) })
    }
    :report => {
      mistake = Mistake { place: Place { batch: "b0", file: 1 }, chosen: "bug", lead: 0 }
      summary = Summary { files: size, right: 0, labels: [], confusions: [], leads: [] }
      made = Report { summary, mistakes: List.filled(size, mistake) }
      put_model_and_report(edit state, :ready(Compact(made)))
    }
  }
}

fn memory_to_remove(kind: RowKind, size: Size) -> Int {
  var before = State {}, tx = saved_state.fake_tx("ann", Moment.epoch())
  put_batch(edit before, "ann", "b0")
  put_row_of_size(edit before, kind, size)
  var after = copy before
  sim.bytes_allocated(() => {
    _ = after.remove_some_rows(edit tx, "ann")
    saved_state.run_rules(before, after, edit tx)
  })
}

// A server that's full has only a little memory for each change.
test "removing a row takes no more memory however large it is" {
  kind = each(RowKind.all)
  expect memory_to_remove(kind, 50_000) == memory_to_remove(kind, 1)
}
