// The job that trains a model and saves it. job_queue.stet runs it.
import server/private_rows { Private }
import server/saved_state { Operator, Tx }
import ./access
import ./audit
import ./compact { Compact }
import ./corpus { LabeledText }
import ./model { is_model_of, order_makes_no_difference, train }
import ./state { Key, State, Status, Trained }

data Limits { labels: Int = 500, counts: Int = 1_000_000, export_bytes: Int = 32_000_000 }

// Says that the training has ended, and that a model from it has the counts of `files`, and the
// fingerprint and size of its own export.
spec fn is_outcome_of(status: Status, files: [LabeledText]) -> Bool {
  match status {
    :pending => false
    :failed(reason) => reason is :too_many_labels | :too_large
    :ready(trained) => is_model_of(trained.model.value, files) and any exported: Text {
      audit.is_export_of(exported, trained.model.value)
        and trained.fingerprint == audit.fingerprint(exported)
        and trained.export_bytes == exported.size
    }
  }
}

fn labels_in(files: [LabeledText]) -> Set<Text> {
  claim every name: Text { result.has(name) == files.any(file => file.label == name) }

  var labels = Set<Text>()
  for file in files { labels.add(file.label) }
  labels
}

pub fn build(files: [LabeledText], limits: Limits = Limits {}) -> Status {
  claim is_outcome_of(result, files)

  if labels_in(files).size > limits.labels { return :failed(:too_many_labels) }
  model = train(files, limits.counts) else return :failed(:too_large)
  exported = audit.export(model)
  if exported.size > limits.export_bytes { return :failed(:too_large) }
  :ready(Trained {
    model: Compact(model),
    fingerprint: audit.fingerprint(exported),
    export_bytes: exported.size,
  })
}

pub proof fn order_leaves_the_fingerprint(files: List<LabeledText>, reordered: List<LabeledText>) {
  require is_permutation(files, reordered)

  // Both give the same model, or both fail for the same reason.
  claim if build(files, Limits {}) returns one and build(reordered, Limits {}) returns other {
    match (one, other) {
      (:ready(a), :ready(b)) => a.fingerprint == b.fingerprint and identical(a.model, b.model)
      else => one == other
    }
  }

  prove labels_in(files) == labels_in(reordered)

  order_makes_no_difference(files, reordered, Limits {}.counts)
}

pub fn save(edit state: State, edit tx: Tx, operator: Operator, key: Key, status: Status) {
  claim before finish(_, change, id, given) {
    change.user_id == key.0 and id == key.1 and identical(given, status)
  }

  claim if succeeds and (old state).model_at(key) is not none { finish returned _ }

  // The model may have been deleted while it was being trained.
  if state.models.has(key) {
    tx.act_for(operator, key.0)
    finish(edit state, tx, key.1, status)
  }
}

fn finish(edit state: State, tx: Tx, id: Str, status: Status) {
  spec key = (tx.user_id, id)
  claim state.models.differs_only_at(old state.models, key)
  claim if succeeds {
    state.model_at(key) is some(saved)
      and if status is :ready(trained) and not (old state).has_room_for(tx.user_id, trained) {
        saved.status is :failed(:over_quota)
      } else {
        identical(saved.status, status)
      }
  }

  viewer = access.writer_for(tx)
  var entry = viewer.model(state, id)
  if entry.status is not :pending { panic("a model has one job, whose outcome is saved once") }
  is_over_quota = status is :ready(trained) and not state.has_room_for(viewer.team(), trained)
  entry.status = if is_over_quota { :failed(:over_quota) } else { status }
  entry.finished_at = tx.now
  state.models.put(viewer.key(id), Private(tx.user_id, entry))
}
