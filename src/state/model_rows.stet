// A team's models: their rows, their quotas and their rules.
part of state

// `fingerprint` and `export_bytes` describe the model's export.
pub data Trained { model: Compact<Model>, fingerprint: Text, export_bytes: Size }

pub type Failure = too_many_labels | too_large | over_quota | stopped
pub type Status = pending | ready(Trained) | failed(Failure)

// A model that a team has asked for, and the ids of the batches that it's trained on.
pub data ModelEntry {
  requested_at: Moment,
  batches: List<Text>,
  status: Status = :pending,
  finished_at: Moment? = none,
}

pub fn ModelEntry.trained(self) -> Trained? {
  if @status is :ready(trained) { trained } else { none }
}

pub data ModelIndexes { batch: store.Index<Key>, bytes_of_team: store.Index<Text> }

pub ModelIndexes is store.Indexes<Key, Private<ModelEntry>> {
  fn add_keys(edit self, key: Key, stored: Private<ModelEntry>) {
    entry = stored.read_for_index(@batch)
    for id in entry.batches { @batch.add((key.0, id)) }
    if entry.status is :ready(trained) { @bytes_of_team.add_amount(key.0, trained.export_bytes) }
  }
}

pub fn State.is_batch_in_use(self, key: Key) -> Bool { @models.count_by(it => it.batch, key) > 0 }

pub fn State.models_using(self, batch: Key) -> List<Text> {
  @models.all_with_key(it => it.batch, batch).keys().map(key => key.1)
}

const max_models = 1_000
const max_model_bytes_of_team = 128_000_000

pub fn State.has_room_for(self, team: Str, trained: Trained) -> Bool {
  @models.sum_by(it => it.bytes_of_team, team) + trained.export_bytes <= max_model_bytes_of_team
}

pub spec fn State.model_at(self, key: Key) -> ModelEntry? {
  stored = try @models.row(key)
  stored.read(private_rows.read_as(stored.owner))
}

inline fn model_rules(before: State, after: State, edit tx: Tx) {
  viewer = access.writer_for(tx)
  models_are_fixed = after.models.all_changes(before.models, (_, old_row, new_row) => {
    (some(was), some(now)) = (old_row, new_row) else return true
    viewer.open(was) is some(earlier)
      and earlier.status is :pending
      and viewer.open(now) is some(later)
      and later.batches == earlier.batches
  })

  kept_models_are_fixed = tx.keeps_rule(
    "a model keeps its batches, and never changes once it's finished",
    models_are_fixed,
  )
  proved require kept_models_are_fixed

  models_start_well = after.models.all_changes(before.models, (_, old_row, new_row) => {
    (none, some(added)) = (old_row, new_row) else return true
    viewer.open(added) is some(entry) and after.may_start(viewer.team(), entry)
  })

  kept_models_start_well = tx.keeps_rule(
    "a new model is pending, and has some of its team's batches, each once",
    models_start_well,
  )
  proved require kept_models_start_well

  tx.guard_rule(
    "a team's models fit its quota",
    after.models.count_under(tx.user_id) <= max_models,
    message: "A team can keep 1,000 models. Delete some first.",
  )
}

fn State.may_start(self, team: Str, entry: ModelEntry) -> Bool {
  ids = entry.batches
  entry.status is :pending
    and ids.size >= 1
    and ids.all(id => @batches.has((team, id)))
    and every at in 1..ids.size { ids[at - 1] < ids[at] }
}
