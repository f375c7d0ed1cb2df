test "a team can change only its own receipts" {
  (team, owner) = each(("ann", "ann"), ("ann", "bo"), ("bo", "ann"), ("bo", "bo"))
  is_added = is_allowed(team, state => {
    put_batch(edit state, team, "b1")
    state.receipts.put(("ann", "k0"), Private(owner, receipt_for("b1")))
  })

  expect is_added == (team == "ann" and owner == "ann")
  is_removed = is_allowed_after(
    state => put_receipt(edit state, "ann", "b0"),
    team,
    state => state.receipts.remove(("ann", "k0")),
  )

  expect is_removed == (team == "ann")
}

test "a receipt is saved only along with its batch" {
  batch = each("b0", "b1", "b2")
  is_added = is_allowed("ann", state => {
    put_batch(edit state, "ann", "b1")
    put_receipt(edit state, "ann", batch)
  })

  expect is_added == (batch == "b1")
}
