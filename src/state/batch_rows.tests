test "a team can change only its own batches" {
  expect is_allowed("ann", state => state.batches.remove(("ann", "b0")))
  expect is_allowed("ann", state => put_batch(edit state, "ann", "b1"))
  expect not is_allowed("bo", state => state.batches.remove(("ann", "b0")))
  expect not is_allowed("bo", state => put_batch(edit state, "ann", "b1"))
  expect not is_allowed(
    "bo",
    state => state.batches.put(("bo", "b1"), Private("ann", batch_of(""))),
  )
}

test "a batch is never edited" {
  expect not is_allowed("ann", state => put_batch(edit state, "ann", "b0", "other words"))
}

fn put_after_a_good_file(edit state: State, file: File) {
  batch = batch_with([File { name: "a.txt", label: "bug", text: "crash" }, file])
  state.batches.put(("ann", "b1"), Private("ann", batch))
}

// Expects that no change can save this file, but that one which was saved earlier blocks nothing.
fn expect_only_in_old_batches(file: File) {
  expect not is_allowed("ann", state => put_after_a_good_file(edit state, file))
  expect is_allowed_after(state => put_after_a_good_file(edit state, file), "ann", state => {
    put_batch(edit state, "ann", "b2")
    put_model(edit state, "ann", ModelEntry { ..pending, batches: ["b1"] })
  })

  expect is_allowed_after(
    state => put_after_a_good_file(edit state, file),
    "ann",
    state => state.batches.remove(("ann", "b1")),
  )
}

test "a new batch has no twin labels" {
  labels: List<Label> = ["\u{feff}bug", "bug\u{200b}", "cafe\u{301}"]
  for label in labels {
    expect_only_in_old_batches(File { name: "b.txt", label, text: "crash" })
  }
}

test "a new batch has no NUL bytes" (before: Text, after: Text) {
  expect_only_in_old_batches(File { name: "b.txt", label: "bug", text: "{before}\u{0}{after}" })

  text = "{before}{after}".replace("\u{0}", "")
  expect is_allowed("ann", state => put_batch(edit state, "ann", "b1", text))
}

test "a team's batches fit its quota" {
  expect is_allowed("ann", state => for i in 1..1_000 { put_batch(edit state, "ann", "b{i}") })
  expect not is_allowed("ann", state => for i in 1..1_001 { put_batch(edit state, "ann", "b{i}") })

  // The two files' names and labels take 16 bytes, and the first one's text takes 5.
  room = 64_000_000 - 21
  expect is_allowed("ann", state => put_batch(edit state, "ann", "b1", "x".repeat(room)))
  expect not is_allowed("ann", state => put_batch(edit state, "ann", "b1", "x".repeat(room + 1)))
}

test "a model's batches are kept" {
  expect not is_allowed_after(
    state => put_model(edit state, "ann", finished),
    "ann",
    state => state.batches.remove(("ann", "b0")),
  )
}
