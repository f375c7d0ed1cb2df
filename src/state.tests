// These tests break each rule in `State.rules` on purpose. The routes never do, so nothing else
// would notice if a rule were weakened or removed.

// Returns whether the rules let `team` make this edit, starting from a State in which Ann has
// batch "b0".
fn is_allowed(team: Str, make_edit: fn(edit State)) -> Bool {
  var before = State {}
  put_batch(edit before, "ann", "b0")
  var after = copy before, tx = saved_state.fake_tx(team, Moment.epoch())
  make_edit(edit after)
  saved_state.run_rules(before, after, edit tx)
  tx.broken_rule is none
}

fn batch_of(text: Str) -> Batch {
  Batch { uploaded_at: Moment.epoch(), files: [File { name: "a.txt", label: "bug", text }] }
}

fn put_batch(edit state: State, team: Str, id: Str, text: Str = "crash") {
  state.batches.put((team, id), Private(team, batch_of(text)))
}

test "a team can change only its own batches" {
  expect is_allowed("ann", state => state.batches.remove(("ann", "b0")))
  expect is_allowed("ann", state => put_batch(edit state, "ann", "b1"))
  expect not is_allowed("bo", state => state.batches.remove(("ann", "b0")))
  expect not is_allowed("bo", state => put_batch(edit state, "ann", "b1"))
  expect not is_allowed(
    "bo",
    state => state.batches.put(("bo", "b1"), Private("ann", batch_of(""))),
  )
}

test "a batch is never edited" {
  expect not is_allowed("ann", state => put_batch(edit state, "ann", "b0", "other words"))
}

test "a team's batches fit its quota" {
  expect is_allowed("ann", state => for i in 1..1_000 { put_batch(edit state, "ann", "b{i}") })
  expect not is_allowed("ann", state => for i in 1..1_001 { put_batch(edit state, "ann", "b{i}") })

  // The two files' names and labels take 16 bytes, and the first one's text takes 5.
  room = 64_000_000 - 21
  expect is_allowed("ann", state => put_batch(edit state, "ann", "b1", "x".repeat(room)))
  expect not is_allowed("ann", state => put_batch(edit state, "ann", "b1", "x".repeat(room + 1)))
}

test "a removed team's rows are deleted, and nobody else's are" {
  var state = State {}, tx = saved_state.fake_tx("ann", Moment.epoch())
  for team in ["ann", "bo"] { put_batch(edit state, team, "b0") }
  state.remove_member(edit tx, "ann")
  expect state.batches.all().keys() == [("bo", "b0")]
}
