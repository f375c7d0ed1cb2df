test "a team can change only its own corrections" {
  (team, owner) = each(("ann", "ann"), ("ann", "bo"), ("bo", "ann"), ("bo", "bo"))
  is_added =
    is_allowed(team, state => state.corrections.put(("ann", "b0"), Private(owner, Corrections {})))
  expect is_added == (team == "ann" and owner == "ann")
}

test "corrections last just as long as their batch" {
  expect not is_allowed("ann", state => put_corrections(edit state, "ann", [("c", "spam")], "b1"))
  (drops_batch, drops_corrections) = (each(false, true), each(false, true))
  is_removed = is_allowed_after(
    state => put_corrections(edit state, "ann", [("c", "spam")]),
    "ann",
    state => {
      if drops_batch { state.batches.remove(("ann", "b0")) }
      if drops_corrections { state.corrections.remove(("ann", "b0")) }
    },
  )

  expect is_removed == (drops_batch == drops_corrections)
}

test "a correction gives no twin label" {
  expect is_allowed("ann", state => put_corrections(edit state, "ann", [("c", "caf\u{e9}")]))
  for label in ["\u{feff}bug", "bug\u{200b}", "cafe\u{301}"] {
    expect not is_allowed("ann", state => put_corrections(edit state, "ann", [("c", label)]))
  }
}

// The model "m0" was asked for after the correction "c", and before "x".
fn may_correct_under_a_model(labels: [(Str, Str)]) -> Bool {
  is_allowed_after(
    state => {
      put_corrections(edit state, "ann", [("b", "junk"), ("c", "spam")])
      put_model(edit state, "ann", each(pending, finished))
    },
    "ann",
    state => put_corrections(edit state, "ann", labels),
  )
}

test "a model's files keep the labels that it was asked for with" {
  expect may_correct_under_a_model([("c", "spam"), ("x", "billing")])
  expect not may_correct_under_a_model([("x", "billing")])
  expect not may_correct_under_a_model([("c", "spam"), ("d", "billing")])
}

test "a corrected file counts toward the quota with its latest label" {
  label = each("b", "bug", "billing")
  spare = each(0, -1)
  text = "x".repeat(64_000_000 - 18 - label.size - spare)
  fits = is_allowed_after(
    state => put_batch(edit state, "ann", "b1", text),
    "ann",
    state => put_corrections(edit state, "ann", [("c", "a longer label"), ("d", label)]),
  )

  expect fits == (spare == 0)
}
