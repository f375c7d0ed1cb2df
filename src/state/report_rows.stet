// The models' reports: their rows and their rules.
part of state

pub type ReportFailure = too_few_texts | stopped
pub type ReportStatus = pending | ready(Compact<Report>) | failed(ReportFailure)

pub spec fn State.report_at(self, key: Key) -> ReportStatus? {
  stored = try @reports.row(key)
  stored.read(private_rows.read_as(stored.owner))
}

inline fn report_rules(before: State, after: State, edit tx: Tx) {
  viewer = access.writer_for(tx)
  reports_are_fixed = after.reports.all_changes(before.reports, (_, old_row, new_row) => {
    (some(was), some(_)) = (old_row, new_row) else return true
    viewer.open(was) is some(:pending | :failed(_))
  })

  kept_reports_are_fixed = tx.keeps_rule("a ready report never changes", reports_are_fixed)
  proved require kept_reports_are_fixed

  reports_have_models = leaves_no_orphan(before.reports, after.reports, before.models, after.models)
  kept_reports_have_models = tx.keeps_rule("no report outlasts its model", reports_have_models)
  proved require kept_reports_have_models
}
