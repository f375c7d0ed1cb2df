test "a team can change only its own models" {
  expect is_allowed("ann", state => put_model(edit state, "ann", pending))
  expect not is_allowed("bo", state => put_model(edit state, "ann", pending))
  expect not is_allowed("bo", state => state.models.put(("bo", "m0"), Private("ann", pending)))
  expect not is_allowed_after(
    state => put_model(edit state, "ann", pending),
    "bo",
    state => state.models.remove(("ann", "m0")),
  )
}

fn may_add(entry: ModelEntry) -> Bool {
  is_allowed_after(
    state => {
      put_batch(edit state, "ann", "b1")
      put_batch(edit state, "bo", "b2")
    },
    "ann",
    state => put_model(edit state, "ann", entry),
  )
}

test "a new model is pending, and has some of its team's batches, each once" {
  expect may_add(ModelEntry { ..pending, batches: ["b0", "b1"] })
  expect not may_add(finished)
  refused: List<List<Text>> = [[], ["b0", "b0"], ["b0", "b1", "b0"], ["b0", "b2"], ["b3"]]
  for batches in refused { expect not may_add(ModelEntry { ..pending, batches }) }
}

fn may_replace(earlier: ModelEntry, later: ModelEntry) -> Bool {
  is_allowed_after(
    state => put_model(edit state, "ann", earlier),
    "ann",
    state => put_model(edit state, "ann", later),
  )
}

test "a model keeps its batches, and never changes once it's finished" {
  expect may_replace(pending, finished)
  expect not may_replace(pending, ModelEntry { ..finished, batches: [] })
  expect not may_replace(finished, pending)
}

test "a team's models fit its quota" {
  expect is_allowed(
    "ann",
    state => for i in 0..1_000 { put_model(edit state, "ann", pending, "m{i}") },
  )
  expect not is_allowed(
    "ann",
    state => for i in 0..1_001 { put_model(edit state, "ann", pending, "m{i}") },
  )
}
