// The labels that a batch's files have been given since they were uploaded. A model sees just the
// corrections that were made before it was asked for, so that its report judges the same labels.
import ./compact { Compact }
import ./corpus { Label, label_fault }

// `id` comes from `tx.new_id()`, as a model's does, so the one that came first sorts first.
pub data Correction { id: Text, label: Label }

pub data Corrections {
  // Each corrected file's are under its number in the batch, with the oldest first.
  of_file: Compact<Map<Int, List<Correction>>> = Compact(Map()),

  // How much longer the files' labels are now than when they were uploaded. It may be negative.
  added_bytes: Int = 0,
}

// Which labels to read: the latest, or those that the model with this id was asked for with.
pub type AsOf = now | model(Str)

pub fn Corrections.label_of(self, number: Int, uploaded: Label, as_of: AsOf) -> Label {
  corrected = match as_of {
    :now => @latest(number)
    :model(id) => @seen_by(id, number)
  }

  corrected else uploaded
}

// Returns none if the file still has the label that it was uploaded with.
pub fn Corrections.latest(self, number: Int) -> Label? {
  history = try @of_file.value.get(number)
  history.last()?.label
}

// Returns what `latest` did when the model was asked for.
pub fn Corrections.seen_by(self, model_id: Str, number: Int) -> Label? {
  claim if @are_before(model_id) { result == @latest(number) }

  history = try @of_file.value.get(number)
  history[try last_before(history, model_id)].label
}

pub spec fn Corrections.are_before(self, model_id: Str) -> Bool {
  every _, history in @of_file.value {
    every correction in history { correction.id < model_id }
  }
}

fn last_before(history: [Correction], model_id: Str) -> Int? {
  claim (result is none) == every correction in history { correction.id >= model_id }
  claim if result is some(at) {
    history[at].id < model_id
      and every later in at + 1..history.size { history[later].id >= model_id }
  }

  history.find_last_where(correction => correction.id < model_id)
}

// `uploaded` is the file's first label, and `model_ids` are all of the models that use the batch.
pub fn Corrections.add(
  edit self,
  number: Int,
  uploaded: Label,
  take correction: Correction,
  model_ids: [Text],
) {
  claim @latest(number) == correction.label
  claim every other: Int {
    if other != number { @of_file.value.get(other) == (old @of_file.value).get(other) }
  }

  claim @added_bytes - old @added_bytes
    == correction.label.size - ((old self).latest(number) else uploaded).size

  // A model that came first is still trained, and reported on, with the label that it had.
  claim every id in model_ids {
    if id < correction.id { @seen_by(id, number) == (old self).seen_by(id, number) }
  }

  @added_bytes += correction.label.size - @label_of(number, uploaded, :now).size
  var history = still_seen(@of_file.value.get(number) else [], model_ids)
  history.push(correction)
  var of_file = @of_file.thawed()
  of_file[number] = history
  @of_file = Compact(of_file)
}

spec fn label_before(history: [Correction], model_id: Str) -> Label? {
  history[try history.find_last_where(correction => correction.id < model_id)].label
}

// Dropping the rest keeps a file's history short, however often it's corrected.
fn still_seen(history: [Correction], model_ids: [Text]) -> List<Correction> {
  claim every id in model_ids { label_before(result, id) == label_before(history, id) }

  seen = Set.of(model_ids.filter_map(id => last_before(history, id)))
  var kept = List<Correction>()
  for at, correction in history {
    invariant every id in model_ids {
      if (last_before(history, id) else -1) < at {
        label_before(kept, id) == label_before(history, id)
      }
    }

    if seen.has(at) { kept.push(correction) }
  }

  kept
}

// Says that each label that's been given since `earlier` is one that an upload could have.
pub fn Corrections.adds_only_fit_labels(self, earlier: Corrections) -> Bool {
  labels = @changed_files(earlier).filter_map(number => @latest(number))
  labels.all(label => label_fault(label) is none)
}

// Says that none of these models can tell the two apart.
pub fn Corrections.looks_like(self, earlier: Corrections, model_ids: [Text]) -> Bool {
  @changed_files(earlier).all(number => {
    model_ids.all(id => @seen_by(id, number) == earlier.seen_by(id, number))
  })
}

fn Corrections.changed_files(self, earlier: Corrections) -> Set<Int> {
  numbers = Set.of(@of_file.value.keys() + earlier.of_file.value.keys())
  numbers.filter(number => @of_file.value.get(number) != earlier.of_file.value.get(number))
}
