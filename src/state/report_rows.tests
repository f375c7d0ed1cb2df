import ../report { Summary }

test "a team can change only its own reports" {
  (team, owner) = each(("ann", "ann"), ("ann", "bo"), ("bo", "ann"), ("bo", "bo"))
  is_added = is_allowed_after(
    state => put_model(edit state, "ann", finished),
    team,
    state => state.reports.put(("ann", "m0"), Private(owner, ReportStatus.pending)),
  )

  expect is_added == (team == "ann" and owner == "ann")
  is_removed = is_allowed_after(
    state => put_model_and_report(edit state),
    team,
    state => state.reports.remove(("ann", "m0")),
  )

  expect is_removed == (team == "ann")
}

fn may_replace_report(earlier: ReportStatus, later: ReportStatus) -> Bool {
  is_allowed_after(
    state => put_model_and_report(edit state, earlier),
    "ann",
    state => put_report(edit state, "ann", later),
  )
}

fn ready_with(files: Int) -> ReportStatus {
  summary = Summary { files, right: 0, labels: [], confusions: [], leads: [] }
  :ready(Compact(Report { summary, mistakes: [] }))
}

test "a ready report never changes" {
  expect may_replace_report(:pending, ready_with(2))
  expect may_replace_report(:failed(:stopped), :pending)
  expect not may_replace_report(ready_with(2), ready_with(3))
  expect not may_replace_report(ready_with(2), :pending)
}

test "no report outlasts its model" {
  expect not is_allowed("ann", state => put_report(edit state, "ann"))
  expect not is_allowed_after(
    state => put_model_and_report(edit state),
    "ann",
    state => state.models.remove(("ann", "m0")),
  )
}
