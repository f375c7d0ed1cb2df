// Trains models in the background. Each is a saved job, so it survives a restart, and teams take
// turns.
import cores
import error
import json { Json }
import logging
import tasks
import server/http
import server/jobs
import server/private_rows { Private }
import server/saved_state { Operator, Tx }
import ./access
import ./audit
import ./corpus { LabeledText }
import ./model { train }
import ./state { database, State, Status, Trained }

// One team can't have every worker, so there's room for another's training to start at once.
const options = jobs.Options {
  max_concurrent: 2,
  max_concurrent_per_owner: 1,
  try_timeout: 10m,
  limits: tasks.Limits { cpu: :total(5m) },
  give_up: :not_ever,
}

data Limits { labels: Int = 500, counts: Int = 1_000_000, export_bytes: Int = 32_000_000 }

data Job { team: Text, id: Text }
Job is Json { is_saved = true }

data Trainings {}

Trainings is jobs.Queue {
  name = "trainings"
  Value = Job
}

// Call this in the change that adds the model.
pub fn enqueue(edit tx: Tx, id: Str) {
  team = copy tx.user_id
  Trainings {}.add(edit tx, team, Job { team, id })
}

pub fn add_workers(edit router: http.Router<Text>) {
  database.background(
    edit router,
    operator => Trainings {}.run(
      database,
      :exact,
      job => run(operator, job.value),
      (state, tx, job, outcome) => save(edit state, edit tx, operator, job, outcome),
      options,
    ),
  )
}

// Returns none if the model was deleted while it waited.
fn run(operator: Operator, job: Job) -> Status? {
  files = try files_of(database.state(), access.worker_for(operator, job.team), job.id)

  // The same files would panic or run out of memory again, so that's recorded and not retried.
  outcome = tasks.isolated(
    () => cores.compute(() => build(files, Limits {}))
  ) catch tasks.StopReport(report) {
    if tasks.is_canceled() { fail error.other("training was interrupted") }
    logging.error("training stopped", [("model", "{job.id}"), ("reason", "{report}")])
    return Status.failed(:stopped)
  }

  outcome else fail error.other("training was interrupted")
}

fn files_of(state: State, viewer: access.Viewer, id: Str) -> List<LabeledText>? {
  stored = try state.models.get(viewer.key(id))
  entry = viewer.open(stored) else panic("a row under a team's key is that team's")
  var files = List<LabeledText>()
  for batch_id in entry.batches {
    files.append(viewer.with_batch(state, batch_id, batch => {
      batch.files.map(file => LabeledText { label: file.label, text: file.text })
    }))
  }

  files
}

fn build(files: [LabeledText], limits: Limits) -> Status {
  if Set.of(files.map(file => file.label[..])).size > limits.labels {
    return :failed(:too_many_labels)
  }

  model = train(files, limits.counts) else return :failed(:too_large)
  exported = audit.export(model)
  if exported.size > limits.export_bytes { return :failed(:too_large) }
  :ready(Trained {
    model: Frozen.of(model),
    fingerprint: audit.fingerprint(exported),
    export_bytes: exported.size,
  })
}

fn save(edit state: State, edit tx: Tx, operator: Operator, job: Job, outcome: Status?) {
  // The model may also have been deleted while it was being trained.
  if outcome is some(status) and state.models.has((job.team, job.id)) {
    tx.act_for(operator, job.team)
    finish(edit state, tx, job.id, status)
  }
}

fn finish(edit state: State, tx: Tx, id: Str, status: Status) {
  viewer = access.writer_for(tx)
  var entry = viewer.model(state, id)
  is_over_quota = status is :ready(trained) and not state.has_room_for(viewer.team(), trained)
  entry.status = if is_over_quota { :failed(:over_quota) } else { status }
  entry.finished_at = tx.now
  state.models.put(viewer.key(id), Private(tx.user_id, entry))
}
