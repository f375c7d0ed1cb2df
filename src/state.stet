// The stored data, and the rules that it follows. Rows are kept in memory, and each change is
// synced to a log on disk before its response is sent.
import json { Json }
import server/private_rows { Private }
import server/saved_state { Tx }
import server/store
import ./access
import ./compact { Compact }
import ./corpus { has_nul, Label, label_fault }
import ./corrections { Corrections }
import ./model { Model }
import ./report { Report }

// A team's id, and the id of one of its rows. A team is one account.
pub type Key = (Text, Text)

pub type FileName = Text where it.size <= 1_000
pub data File { name: FileName, label: Label, text: Text }

// Files that were saved under earlier rules may fail this.
pub fn File.is_fit_to_upload(self) -> Bool { label_fault(@label) is none and not has_nul(@text) }

// The files of one upload, with the labels that they had then.
pub data Batch { uploaded_at: Moment, files: Compact<List<File>> }

pub data BatchIndexes { bytes_of_team: store.Index<Text> }

pub BatchIndexes is store.Indexes<Key, Private<Batch>> {
  fn add_keys(edit self, key: Key, stored: Private<Batch>) {
    files = stored.read_for_index(@bytes_of_team).files.value
    bytes = files.sum(file => file.name.size + file.label.size + file.text.size)
    @bytes_of_team.add_amount(key.0, bytes)
  }
}

pub data BatchSummary is Json { id: Text, uploaded_at: Moment, file_count: Int, bytes: Int }

// What an upload with an idempotency-key had in it, and what it was told. It may outlast its batch.
pub data Receipt { files_hash: Text, batch: BatchSummary }

// A key lasts for a day, and its receipt mustn't go first.
const receipt_lifetime = 25h

pub data ReceiptIndexes { expires: store.Due }

pub ReceiptIndexes is store.Indexes<Key, Private<Receipt>> {
  fn add_keys(edit self, _key: Key, stored: Private<Receipt>) {
    @expires.add(stored.read_for_index(@expires).batch.uploaded_at + receipt_lifetime)
  }
}

// An index's amounts can't be negative, so it takes two.
pub data CorrectionIndexes { bytes_added: store.Index<Text>, bytes_freed: store.Index<Text> }

pub CorrectionIndexes is store.Indexes<Key, Private<Corrections>> {
  fn add_keys(edit self, key: Key, stored: Private<Corrections>) {
    added = stored.read_for_index(@bytes_added).added_bytes
    if added > 0 { @bytes_added.add_amount(key.0, added) }
    if added < 0 { @bytes_freed.add_amount(key.0, -added) }
  }
}

// `fingerprint` and `export_bytes` describe the model's export.
pub data Trained { model: Compact<Model>, fingerprint: Text, export_bytes: Size }

pub type Failure = too_many_labels | too_large | over_quota | stopped
pub type Status = pending | ready(Trained) | failed(Failure)

// A model that a team has asked for, and the ids of the batches that it's trained on.
pub data ModelEntry {
  requested_at: Moment,
  batches: List<Text>,
  status: Status = :pending,
  finished_at: Moment? = none,
}

pub fn ModelEntry.trained(self) -> Trained? {
  if @status is :ready(trained) { trained } else { none }
}

pub data ModelIndexes { batch: store.Index<Key>, bytes_of_team: store.Index<Text> }

pub ModelIndexes is store.Indexes<Key, Private<ModelEntry>> {
  fn add_keys(edit self, key: Key, stored: Private<ModelEntry>) {
    entry = stored.read_for_index(@batch)
    for id in entry.batches { @batch.add((key.0, id)) }
    if entry.status is :ready(trained) { @bytes_of_team.add_amount(key.0, trained.export_bytes) }
  }
}

pub type ReportFailure = too_few_texts | stopped
pub type ReportStatus = pending | ready(Compact<Report>) | failed(ReportFailure)

const max_models = 1_000
const max_model_bytes_of_team = 128_000_000
const max_batches = 1_000
const max_batch_bytes_of_team = 64_000_000

// Other writers wait for a change, and a model has an index entry for each of its batches.
const max_removed_at_once = 5
const max_receipts_removed_at_once = 200

pub type State {
  pub batches: store.Table<Key, Private<Batch>, store.InMemory, BatchIndexes> = store.Table(),
  pub models: store.Table<Key, Private<ModelEntry>, store.InMemory, ModelIndexes> = store.Table(),

  // A report has its model's key. It's a row of its own, so that saving it leaves the model alone.
  pub reports: store.Table<Key, Private<ReportStatus>> = store.Table(),

  // These have their batch's key. A change writes the whole of a row, and a batch can be 10 MB.
  pub corrections: store.Table<Key, Private<Corrections>, store.InMemory, CorrectionIndexes> =
    store.Table(),

  // These are under their team, and the hash of their idempotency-key.
  pub receipts: store.Table<Key, Private<Receipt>, store.InMemory, ReceiptIndexes> = store.Table(),
}

pub State is store.Tables

pub const database = saved_state.Database<State>.new()

// These are for claims, which may look inside any team's rows.
pub spec fn State.batch_at(self, key: Key) -> Batch? {
  stored = try @batches.row(key)
  stored.read(private_rows.read_as(stored.owner))
}

pub spec fn State.corrections_at(self, key: Key) -> Corrections {
  stored = @corrections.row(key) else return Corrections {}
  stored.read(private_rows.read_as(stored.owner)) else Corrections {}
}

pub spec fn State.model_at(self, key: Key) -> ModelEntry? {
  stored = try @models.row(key)
  stored.read(private_rows.read_as(stored.owner))
}

pub spec fn State.report_at(self, key: Key) -> ReportStatus? {
  stored = try @reports.row(key)
  stored.read(private_rows.read_as(stored.owner))
}

pub fn State.is_batch_in_use(self, key: Key) -> Bool { @models.count_by(it => it.batch, key) > 0 }

pub fn State.models_using(self, batch: Key) -> List<Text> {
  @models.all_with_key(it => it.batch, batch).keys().map(key => key.1)
}

// The size of a team's files, with their names and their latest labels.
fn State.batch_bytes_of(self, team: Str) -> Int {
  @batches.sum_by(it => it.bytes_of_team, team)
    + @corrections.sum_by(it => it.bytes_added, team)
    - @corrections.sum_by(it => it.bytes_freed, team)
}

pub fn State.has_room_for(self, team: Str, trained: Trained) -> Bool {
  @models.sum_by(it => it.bytes_of_team, team) + trained.export_bytes <= max_model_bytes_of_team
}

// A batch and its corrections count as one.
fn State.rows_of(self, team: Str) -> Int {
  @batches.count_under(team) + @models.count_under(team) + @reports.count_under(team)
}

fn State.may_start(self, team: Str, entry: ModelEntry) -> Bool {
  ids = entry.batches
  entry.status is :pending
    and ids.size >= 1
    and ids.all(id => @batches.has((team, id)))
    and every at in 1..ids.size { ids[at - 1] < ids[at] }
}

// Deletes a few of a removed team's rows, and returns false once they're all gone. The library
// calls it as that team.
pub fn State.remove_some_rows(edit self, edit tx: Tx, _member_id: Str) -> Bool {
  claim every key: Key {
    if key.0 == tx.user_id {
      (@models.row(key) is none or (result and identical(@models.row(key), (old @models).row(key))))
        and (@batches.row(key) is none
          or (result and identical(@batches.row(key), (old @batches).row(key))))
        and (@reports.row(key) is none
          or (result and identical(@reports.row(key), (old @reports).row(key))))
    } else {
      identical(@models.row(key), (old @models).row(key))
        and identical(@batches.row(key), (old @batches).row(key))
        and identical(@reports.row(key), (old @reports).row(key))
    }
  }

  claim every key: Key {
    if @batches.row(key) is none and (old @batches).row(key) is not none {
      @corrections.row(key) is none
    } else {
      identical(@corrections.row(key), (old @corrections).row(key))
    }
  }

  claim every key: Key {
    if key.0 == tx.user_id {
      @receipts.row(key) is none
        or (result and identical(@receipts.row(key), (old @receipts).row(key)))
    } else {
      identical(@receipts.row(key), (old @receipts).row(key))
    }
  }

  // A new table won't compile until it's listed here.
  State { batches: _, models: _, reports: _, corrections: _, receipts: _ } = self

  removed = @receipts.remove_range(:under(tx.user_id), max_receipts_removed_at_once)
  if removed.size >= max_receipts_removed_at_once { return true }

  // The order matters, since a report needs its model, and a model needs its batches.
  var room = max_removed_at_once
  room -= @reports.remove_range(:under(tx.user_id), room).size
  if room <= 0 { return true }
  room -= @models.remove_range(:under(tx.user_id), room).size
  if room <= 0 { return true }
  left = @batches.keys_in(:under(tx.user_id))
  for key in left.first_items(room) {
    @batches.remove(key)
    @corrections.remove(key)
  }

  left.size >= room
}

pub State is saved_state.Stored {
  keeps_members = true
  keeps_jobs = true

  // This runs after every change, whichever route or job made it. If a rule is broken, nothing is
  // saved.
  fn rules(before: State, after: State, edit tx: Tx) {
    // A new table won't compile until it's listed here.
    State { batches, models, reports, corrections, receipts } = after
    only_own_rows = changes_only_own(tx.user_id, before.batches, batches)
      and changes_only_own(tx.user_id, before.receipts, receipts)
      and changes_only_own(tx.user_id, before.corrections, corrections)
      and changes_only_own(tx.user_id, before.models, models)
      and changes_only_own(tx.user_id, before.reports, reports)

    kept_only_own_rows = tx.keeps_rule("a team can change only its own rows", only_own_rows)
    proved require kept_only_own_rows

    batch_rules(before, after, edit tx)
    receipt_rules(before, after, edit tx)
    correction_rules(before, after, edit tx)
    model_rules(before, after, edit tx)
    report_rules(before, after, edit tx)
    removal_rules(before, after, edit tx)
  }
}

inline fn changes_only_own<Row: Equal + Copy + Owned, By: store.Indexes<(
  Text,
  Text,
), Private<Row>>>(
  team: Str,
  before: store.Table<Key, Private<Row>, store.InMemory, By>,
  after: store.Table<Key, Private<Row>, store.InMemory, By>,
) -> Bool {
  after.all_changes(before, (key, _, row) => key.0 == team and (row?.owner else team) == team)
}

// Says that no row is left without its parent, which has the same key in another table.
inline fn leaves_no_orphan<Row: Equal + Copy + Owned, Parent: Equal + Copy + Owned, By: store.Indexes<(
  Text,
  Text,
), Row>, ParentBy: store.Indexes<Key, Parent>>(
  rows_before: store.Table<Key, Row, store.InMemory, By>,
  rows: store.Table<Key, Row, store.InMemory, By>,
  parents_before: store.Table<Key, Parent, store.InMemory, ParentBy>,
  parents: store.Table<Key, Parent, store.InMemory, ParentBy>,
) -> Bool {
  rows.all_changes(rows_before, (key, _, row) => row is none or parents.has(key))
    and parents.all_changes(parents_before, (key, _, parent) => {
      parent is not none or not rows.has(key)
    })
}

inline fn batch_rules(before: State, after: State, edit tx: Tx) {
  viewer = access.writer_for(tx)
  batches_are_fixed = after.batches.all_changes(before.batches, (_, old_row, new_row) => {
    old_row is none or new_row is none
  })

  kept_batches_are_fixed = tx.keeps_rule("a batch is never edited", batches_are_fixed)
  proved require kept_batches_are_fixed

  // This looks only at a batch that's being added, so older ones are still kept and used.
  new_files_are_fit = after.batches.all_changes(before.batches, (_, _, new_row) => {
    added = new_row else return true
    viewer.open(added) is some(batch) and batch.files.value.all(file => file.is_fit_to_upload())
  })

  kept_new_files_are_fit =
    tx.keeps_rule("a new batch has no twin labels or NUL bytes", new_files_are_fit)
  proved require kept_new_files_are_fit

  batches_fit = after.batches.count_under(tx.user_id) <= max_batches
    and after.batch_bytes_of(tx.user_id) <= max_batch_bytes_of_team

  tx.guard_rule(
    "a team's batches fit its quota",
    batches_fit,
    message: "A team can keep 1,000 batches, and 64 MB of files. Delete some first.",
  )

  batches_in_use_stay = after.batches.all_changes(before.batches, (key, _, new_row) => {
    new_row is not none or not after.is_batch_in_use(key)
  })

  tx.guard_rule(
    "a model's batches are kept",
    batches_in_use_stay,
    message: "A model uses this batch. Delete the model first.",
  )
}

fn receipt_rules(before: State, after: State, edit tx: Tx) {
  viewer = access.writer_for(tx)
  receipts_come_with_batches = after.receipts.all_changes(before.receipts, (_, _, new_row) => {
    saved = new_row else return true
    receipt = viewer.open(saved) else return false
    after.batches.has(viewer.key(receipt.batch.id))
      and not before.batches.has(viewer.key(receipt.batch.id))
  })

  tx.guard_rule("a receipt is saved only along with its batch", receipts_come_with_batches)
}

inline fn correction_rules(before: State, after: State, edit tx: Tx) {
  viewer = access.writer_for(tx)
  none_goes_early = after.corrections.all_changes(before.corrections, (key, _, new_row) => {
    new_row is not none or not after.batches.has(key)
  })

  last_as_long = none_goes_early
    and leaves_no_orphan(before.corrections, after.corrections, before.batches, after.batches)

  kept_last_as_long = tx.keeps_rule("corrections last just as long as their batch", last_as_long)
  proved require kept_last_as_long

  new_labels_are_fit = all_changed_corrections(before, after, viewer, (_, earlier, later) => {
    later.adds_only_fit_labels(earlier)
  })

  tx.guard_rule("a correction gives no twin label", new_labels_are_fit)

  models_keep_labels = all_changed_corrections(before, after, viewer, (key, earlier, later) => {
    later.looks_like(earlier, after.models_using(key))
  })

  tx.guard_rule("a model's files keep the labels that it was asked for with", models_keep_labels)
}

// Tests each batch that has been corrected, with the corrections that it had and those that it has.
fn all_changed_corrections(
  before: State,
  after: State,
  viewer: access.Viewer,
  rule: fn(Key, Corrections, Corrections) -> Bool,
) -> Bool {
  after.corrections.all_changes(before.corrections, (key, _, new_row) => {
    saved = new_row else return true
    viewer.open(saved) is some(later)
      and viewer.with_corrections(before, key.1, earlier => rule(key, earlier, later))
  })
}

inline fn model_rules(before: State, after: State, edit tx: Tx) {
  viewer = access.writer_for(tx)
  models_are_fixed = after.models.all_changes(before.models, (_, old_row, new_row) => {
    (some(was), some(now)) = (old_row, new_row) else return true
    viewer.open(was) is some(earlier)
      and earlier.status is :pending
      and viewer.open(now) is some(later)
      and later.batches == earlier.batches
  })

  kept_models_are_fixed = tx.keeps_rule(
    "a model keeps its batches, and never changes once it's finished",
    models_are_fixed,
  )
  proved require kept_models_are_fixed

  models_start_well = after.models.all_changes(before.models, (_, old_row, new_row) => {
    (none, some(added)) = (old_row, new_row) else return true
    viewer.open(added) is some(entry) and after.may_start(viewer.team(), entry)
  })

  kept_models_start_well = tx.keeps_rule(
    "a new model is pending, and has some of its team's batches, each once",
    models_start_well,
  )
  proved require kept_models_start_well

  tx.guard_rule(
    "a team's models fit its quota",
    after.models.count_under(tx.user_id) <= max_models,
    message: "A team can keep 1,000 models. Delete some first.",
  )
}

inline fn report_rules(before: State, after: State, edit tx: Tx) {
  viewer = access.writer_for(tx)
  reports_are_fixed = after.reports.all_changes(before.reports, (_, old_row, new_row) => {
    (some(was), some(_)) = (old_row, new_row) else return true
    viewer.open(was) is some(:pending | :failed(_))
  })

  kept_reports_are_fixed = tx.keeps_rule("a ready report never changes", reports_are_fixed)
  proved require kept_reports_are_fixed

  reports_have_models = leaves_no_orphan(before.reports, after.reports, before.models, after.models)
  kept_reports_have_models = tx.keeps_rule("no report outlasts its model", reports_have_models)
  proved require kept_reports_have_models
}

fn removal_rules(before: State, after: State, edit tx: Tx) {
  tx.guard_rule(
    "a change removes only a few rows",
    before.rows_of(tx.user_id) - after.rows_of(tx.user_id) <= max_removed_at_once,
  )
}
