// The stored data, and the rules that it follows. Rows are kept in memory, and each change is
// synced to a log on disk before its response is sent. Each table's own rows and rules are in a
// part.
part state/batch_rows, state/corrected_batch, state/correction_rows, state/model_rows
part state/receipt_rows, state/removal, state/report_rows

import json { Json }
import server/private_rows { Private }
import server/saved_state { Tx }
import server/store
import ./access
import ./compact { Compact }
import ./corpus { has_nul, Label, label_fault }
import ./corrections { AsOf, Correction, Corrections }
import ./model { Model }
import ./report { Report }

// A team's id, and the id of one of its rows. A team is one account.
pub type Key = (Text, Text)

pub type State {
  pub batches: store.Table<Key, Private<Batch>, store.InMemory, BatchIndexes> = store.Table(),
  pub models: store.Table<Key, Private<ModelEntry>, store.InMemory, ModelIndexes> = store.Table(),

  // A report has its model's key. It's a row of its own, so that saving it leaves the model alone.
  pub reports: store.Table<Key, Private<ReportStatus>> = store.Table(),

  // These have their batch's key. A change writes the whole of a row, and a batch can be 10 MB.
  pub corrections: store.Table<Key, Private<Corrections>, store.InMemory, CorrectionIndexes> =
    store.Table(),

  // These are under their team, and the hash of their idempotency-key.
  pub receipts: store.Table<Key, Private<Receipt>, store.InMemory, ReceiptIndexes> = store.Table(),
}

pub State is store.Tables

pub const database = saved_state.Database<State>.new()

pub State is saved_state.Stored {
  keeps_members = true
  keeps_jobs = true

  // This runs after every change, whichever route or job made it. If a rule is broken, nothing is
  // saved.
  fn rules(before: State, after: State, edit tx: Tx) {
    // A new table won't compile until it's listed here.
    State { batches, models, reports, corrections, receipts } = after
    only_own_rows = changes_only_own(tx.user_id, before.batches, batches)
      and changes_only_own(tx.user_id, before.receipts, receipts)
      and changes_only_own(tx.user_id, before.corrections, corrections)
      and changes_only_own(tx.user_id, before.models, models)
      and changes_only_own(tx.user_id, before.reports, reports)

    kept_only_own_rows = tx.keeps_rule("a team can change only its own rows", only_own_rows)
    proved require kept_only_own_rows

    batch_rules(before, after, edit tx)
    receipt_rules(before, after, edit tx)
    correction_rules(before, after, edit tx)
    model_rules(before, after, edit tx)
    report_rules(before, after, edit tx)
    removal_rules(before, after, edit tx)
  }
}

inline fn changes_only_own<Row: Equal + Copy + Owned, By: store.Indexes<Key, Private<Row>>>(
  team: Str,
  before: store.Table<Key, Private<Row>, store.InMemory, By>,
  after: store.Table<Key, Private<Row>, store.InMemory, By>,
) -> Bool {
  after.all_changes(before, (key, _, row) => key.0 == team and (row?.owner else team) == team)
}

// Says that no row is left without its parent, which has the same key in another table.
inline fn leaves_no_orphan<Row: Equal + Copy + Owned, By: store.Indexes<Key, Row>, Parent: Equal + Copy + Owned, ParentBy: store.Indexes<Key, Parent>>(
  rows_before: store.Table<Key, Row, store.InMemory, By>,
  rows: store.Table<Key, Row, store.InMemory, By>,
  parents_before: store.Table<Key, Parent, store.InMemory, ParentBy>,
  parents: store.Table<Key, Parent, store.InMemory, ParentBy>,
) -> Bool {
  rows.all_changes(rows_before, (key, _, row) => row is none or parents.has(key))
    and parents.all_changes(parents_before, (key, _, parent) => {
      parent is not none or not rows.has(key)
    })
}
