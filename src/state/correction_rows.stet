// How each batch's corrections are indexed, and their rules.
part of state

// An index's amounts can't be negative, so it takes two.
pub data CorrectionIndexes { bytes_added: store.Index<Text>, bytes_freed: store.Index<Text> }

pub CorrectionIndexes is store.Indexes<Key, Private<Corrections>> {
  fn add_keys(edit self, key: Key, stored: Private<Corrections>) {
    added = stored.read_for_index(@bytes_added).added_bytes
    if added > 0 { @bytes_added.add_amount(key.0, added) }
    if added < 0 { @bytes_freed.add_amount(key.0, -added) }
  }
}

pub spec fn State.corrections_at(self, key: Key) -> Corrections {
  stored = @corrections.row(key) else return Corrections {}
  stored.read(private_rows.read_as(stored.owner)) else Corrections {}
}

inline fn correction_rules(before: State, after: State, edit tx: Tx) {
  viewer = access.writer_for(tx)
  none_goes_early = after.corrections.all_changes(before.corrections, (key, _, new_row) => {
    new_row is not none or not after.batches.has(key)
  })

  last_as_long = none_goes_early
    and leaves_no_orphan(before.corrections, after.corrections, before.batches, after.batches)

  kept_last_as_long = tx.keeps_rule("corrections last just as long as their batch", last_as_long)
  proved require kept_last_as_long

  new_labels_are_fit = all_changed_corrections(before, after, viewer, (_, earlier, later) => {
    later.adds_only_fit_labels(earlier)
  })

  tx.guard_rule("a correction gives no twin label", new_labels_are_fit)

  models_keep_labels = all_changed_corrections(before, after, viewer, (key, earlier, later) => {
    later.looks_like(earlier, after.models_using(key))
  })

  tx.guard_rule("a model's files keep the labels that it was asked for with", models_keep_labels)
}

// Tests each batch that has been corrected, with the corrections that it had and those that it has.
fn all_changed_corrections(
  before: State,
  after: State,
  viewer: access.Viewer,
  rule: fn(Key, Corrections, Corrections) -> Bool,
) -> Bool {
  after.corrections.all_changes(before.corrections, (key, _, new_row) => {
    saved = new_row else return true
    viewer.open(saved) is some(later)
      and viewer.with_corrections(before, key.1, earlier => rule(key, earlier, later))
  })
}
