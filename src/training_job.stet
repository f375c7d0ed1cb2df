// Trains models in the background. Each is a saved job, so it survives a restart, and teams take
// turns. Reports wait in the same queue.
import cores
import error
import json { Json }
import logging
import tasks
import server/http
import server/jobs
import server/private_rows { Private }
import server/saved_state { Operator, Tx }
import ./access
import ./audit
import ./compact { Compact }
import ./corpus { LabeledText }
import ./model { is_model_of, order_makes_no_difference, train }
import ./model_files { files_of }
import ./report_job
import ./state { Batch, database, Key, ReportStatus, State, Status, Trained }

// Two jobs at once would share the server's memory, so one team's could make another's fail.
const options = jobs.Options {
  max_concurrent: 1,
  try_timeout: 10m,
  limits: tasks.Limits { cpu: :total(5m) },
  give_up: :not_ever,  // Its row would stay pending, so `run` ends it after `max_tries`.
}

// A try may run out of memory only because requests were using it just then.
pub const max_tries = 4

data Limits { labels: Int = 500, counts: Int = 1_000_000, export_bytes: Int = 32_000_000 }

pub type Work = training | report

// `id` is a model's. A job that was saved before there were reports has no `work`.
pub data Job { team: Text, id: Text, work: Work = :training }
Job is Json { is_saved = true }

type Outcome = training(Status?) | report(ReportStatus?)

data Trainings {}

Trainings is jobs.Queue {
  name = "trainings"
  Value = Job
}

// A deleted model's job stays in the queue until its turn. This is twice a team's quota of models,
// so that it can delete them all and ask for them again.
const max_queued = 2_000

// Call this in the change that adds the model, or makes its report pending.
pub fn enqueue(edit tx: Tx, id: Str, work: Work) {
  // Jobs are stored too, so none is added unless its team has room for it.
  claim before jobs.Queue.add(_, _, owner, _) {
    last jobs.Queue.count_for(_, _, owner) returned queued and queued < max_queued
  }

  team = copy tx.user_id
  if Trainings {}.count_for(tx, team) >= max_queued {
    fail error.new(
      429,
      "Too many trainings and reports are queued. Try again later.",
      code: "queue_full",
    )
  }

  Trainings {}.add(edit tx, team, Job { team, id, work })
}

pub fn add_workers(edit router: http.Router<Text>) {
  database.background(
    edit router,
    operator => Trainings {}.run(
      database,
      :exact,
      job => match job.value.work {
        :training => Outcome.training(run(operator, job.value, job.earlier_tries))
        :report => Outcome.report(report_job.run(operator, job.value, job.earlier_tries))
      },
      (state, tx, job, outcome) => match outcome {
        :training(status) => save(edit state, edit tx, operator, job, status)
        :report(status) => report_job.save(edit state, edit tx, operator, job, status)
      },
      options,
    ),
  )
}

// Returns none if the model was deleted while it waited. `earlier_tries` is how many have failed,
// whether here or while their outcome was being saved.
fn run(operator: Operator, job: Job, earlier_tries: Int) -> Status? {
  claim before build(given, _) {
    any files_of(_, viewer, id) returned some(files) {
      viewer.team() == job.team and id == job.id and given == files
    }
  }

  claim if succeeds {
    match result {
      none => files_of returned none
      some(status) => if earlier_tries >= max_tries {
        status is :failed(:stopped)
      } else {
        any build(_, _) returned built { identical(built, status) }
      }
    }
  }

  if earlier_tries >= max_tries {
    logging.error("training stopped", [("model", "{job.id}"), ("reason", "every try failed")])
    return Status.failed(:stopped)
  }

  files = try files_of(database.state(), access.worker_for(operator, job.team), job.id)

  // Being interrupted, or finding the server busy, doesn't use up a try.
  cores.compute(() => build(files, Limits {})) else fail jobs.again_in(1s)
}

// Says that the training has ended, and that a model from it has the counts of `files`, and the
// fingerprint and size of its own export.
spec fn is_outcome_of(status: Status, files: [LabeledText]) -> Bool {
  match status {
    :pending => false
    :failed(reason) => reason is :too_many_labels | :too_large
    :ready(trained) => is_model_of(trained.model.value, files) and any exported: Text {
      audit.is_export_of(exported, trained.model.value)
        and trained.fingerprint == audit.fingerprint(exported)
        and trained.export_bytes == exported.size
    }
  }
}

fn labels_in(files: [LabeledText]) -> Set<Text> {
  claim every name: Text { result.has(name) == files.any(file => file.label == name) }

  var labels = Set<Text>()
  for file in files { labels.add(file.label) }
  labels
}

fn build(files: [LabeledText], limits: Limits) -> Status {
  claim is_outcome_of(result, files)

  if labels_in(files).size > limits.labels { return :failed(:too_many_labels) }
  model = train(files, limits.counts) else return :failed(:too_large)
  exported = audit.export(model)
  if exported.size > limits.export_bytes { return :failed(:too_large) }
  :ready(Trained {
    model: Compact(model),
    fingerprint: audit.fingerprint(exported),
    export_bytes: exported.size,
  })
}

pub proof fn order_leaves_the_fingerprint(files: List<LabeledText>, reordered: List<LabeledText>) {
  require is_permutation(files, reordered)

  // Both give the same model, or both fail for the same reason.
  claim if build(files, Limits {}) returns one and build(reordered, Limits {}) returns other {
    match (one, other) {
      (:ready(a), :ready(b)) => a.fingerprint == b.fingerprint and identical(a.model, b.model)
      else => one == other
    }
  }

  prove labels_in(files) == labels_in(reordered)

  order_makes_no_difference(files, reordered, Limits {}.counts)
}

fn save(edit state: State, edit tx: Tx, operator: Operator, job: Job, outcome: Status?) {
  claim before finish(_, change, id, status) {
    change.user_id == job.team and id == job.id and identical(outcome, some(status))
  }

  claim if succeeds
      and outcome is not none
      and (old state).model_at((job.team, job.id)) is not none {
    finish returned _
  }

  // The model may also have been deleted while it was being trained.
  if outcome is some(status) and state.models.has((job.team, job.id)) {
    tx.act_for(operator, job.team)
    finish(edit state, tx, job.id, status)
  }
}

fn finish(edit state: State, tx: Tx, id: Str, status: Status) {
  spec key = (tx.user_id, id)
  claim state.models.differs_only_at(old state.models, key)
  claim if succeeds {
    state.model_at(key) is some(saved)
      and if status is :ready(trained) and not (old state).has_room_for(tx.user_id, trained) {
        saved.status is :failed(:over_quota)
      } else {
        identical(saved.status, status)
      }
  }

  viewer = access.writer_for(tx)
  var entry = viewer.model(state, id)
  if entry.status is not :pending { panic("a model has one job, whose outcome is saved once") }
  is_over_quota = status is :ready(trained) and not state.has_room_for(viewer.team(), trained)
  entry.status = if is_over_quota { :failed(:over_quota) } else { status }
  entry.finished_at = tx.now
  state.models.put(viewer.key(id), Private(tx.user_id, entry))
}
