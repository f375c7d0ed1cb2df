// A team's batches of files: their rows, their quota and their rules.
part of state

pub type FileName = Text where it.size <= 1_000
pub data File { name: FileName, label: Label, text: Text }

// Files that were saved under earlier rules may fail this.
pub fn File.is_fit_to_upload(self) -> Bool { label_fault(@label) is none and not has_nul(@text) }

// The files of one upload, with the labels that they had then. Those may since have been corrected,
// so other modules read them through a CorrectedBatch.
pub type Batch { pub readonly uploaded_at: Moment, files: Compact<List<File>> }

pub Batch is store.Row

pub fn Batch.new(uploaded_at: Moment, take files: Compact<List<File>>) -> Batch {
  Batch { uploaded_at, files }
}

// This is for claims, which work out a file's label for themselves.
pub spec fn Batch.as_uploaded(self) -> [File] { @files.value }

pub fn Batch.file_count(self) -> Size { @files.value.size }

pub data BatchSummary is Json { id: Text, uploaded_at: Moment, file_count: Int, bytes: Int }

pub fn Batch.summary(self, id: Str) -> BatchSummary {
  BatchSummary {
    id,
    uploaded_at: @uploaded_at,
    file_count: @file_count(),
    bytes: @files.value.sum(file => file.text.size),
  }
}

pub data BatchIndexes { bytes_of_team: store.Index<Text> }

pub BatchIndexes is store.Indexes<Key, Private<Batch>> {
  fn add_keys(edit self, key: Key, stored: Private<Batch>) {
    files = stored.read_for_index(@bytes_of_team).files.value
    bytes = files.sum(file => file.name.size + file.label.size + file.text.size)
    @bytes_of_team.add_amount(key.0, bytes)
  }
}

const max_batches = 1_000
const max_batch_bytes_of_team = 64_000_000

// The size of a team's files, with their names and their latest labels.
fn State.batch_bytes_of(self, team: Str) -> Int {
  @batches.sum_by(it => it.bytes_of_team, team)
    + @corrections.sum_by(it => it.bytes_added, team)
    - @corrections.sum_by(it => it.bytes_freed, team)
}

// This is for claims, which may look inside any team's rows.
pub spec fn State.batch_at(self, key: Key) -> Batch? {
  stored = try @batches.row(key)
  stored.read(private_rows.read_as(stored.owner))
}

inline fn batch_rules(before: State, after: State, edit tx: Tx) {
  viewer = access.writer_for(tx)
  batches_are_fixed = after.batches.all_changes(before.batches, (_, old_row, new_row) => {
    old_row is none or new_row is none
  })

  kept_batches_are_fixed = tx.keeps_rule("a batch is never edited", batches_are_fixed)
  proved require kept_batches_are_fixed

  // This looks only at a batch that's being added, so older ones are still kept and used.
  new_files_are_fit = after.batches.all_changes(before.batches, (_, _, new_row) => {
    added = new_row else return true
    viewer.open(added) is some(batch) and batch.files.value.all(file => file.is_fit_to_upload())
  })

  kept_new_files_are_fit =
    tx.keeps_rule("a new batch has no twin labels or NUL bytes", new_files_are_fit)
  proved require kept_new_files_are_fit

  batches_fit = after.batches.count_under(tx.user_id) <= max_batches
    and after.batch_bytes_of(tx.user_id) <= max_batch_bytes_of_team

  tx.guard_rule(
    "a team's batches fit its quota",
    batches_fit,
    message: "A team can keep 1,000 batches, and 64 MB of files. Delete some first.",
  )

  batches_in_use_stay = after.batches.all_changes(before.batches, (key, _, new_row) => {
    new_row is not none or not after.is_batch_in_use(key)
  })

  tx.guard_rule(
    "a model's batches are kept",
    batches_in_use_stay,
    message: "A model uses this batch. Delete the model first.",
  )
}
