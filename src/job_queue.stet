// The queue that runs trainings and reports in the background. Each is a saved job, so it survives
// a restart, and teams take turns.
import cores
import error
import json { Json }
import logging
import tasks
import server/http
import server/jobs
import server/saved_state { Operator, Tx }
import ./access
import ./model_files { files_of }
import ./report_job { inputs_of }
import ./state { database, ReportStatus, State, Status }
import ./training_job

// Two jobs at once would share the server's memory, so one team's could make another's fail.
const options = jobs.Options {
  max_concurrent: 1,
  try_timeout: 10m,
  limits: tasks.Limits { cpu: :total(5m) },
  give_up: :not_ever,  // Its row would stay pending, so `run` ends it after `max_tries`.
}

// A try may run out of memory only because requests were using it just then.
const max_tries = 4

pub type Work = training | report

// `id` is a model's. A job that was saved before there were reports has no `work`.
data Job { team: Text, id: Text, work: Work = :training }
Job is Json { is_saved = true }

type Outcome = training(Status) | report(ReportStatus)

data JobQueue {}

JobQueue is jobs.Queue {
  name = "trainings"  // Saved jobs are under this name, which is from before there were reports.
  Value = Job
}

// A deleted model's job stays in the queue until its turn. This is twice a team's quota of models,
// so that it can delete them all and ask for them again.
const max_queued = 2_000

// Call this in the change that adds the model, or makes its report pending.
pub fn enqueue(edit tx: Tx, id: Str, work: Work) {
  // Jobs are stored too, so none is added unless its team has room for it.
  claim before jobs.Queue.add(_, _, owner, _) {
    last jobs.Queue.count_for(_, _, owner) returned queued and queued < max_queued
  }

  team = copy tx.user_id
  if JobQueue {}.count_for(tx, team) >= max_queued {
    fail error.new(
      429,
      "Too many trainings and reports are queued. Try again later.",
      code: "queue_full",
    )
  }

  JobQueue {}.add(edit tx, team, Job { team, id, work })
}

pub fn add_workers(edit router: http.Router<Text>) {
  database.background(edit router, operator => {
    JobQueue {}.run(
      database,
      :exact,
      job => run(operator, job.value, job.earlier_tries),
      (state, tx, job, ended) => {
        if ended is some(outcome) { save(edit state, edit tx, operator, job, outcome) }
      },
      options,
    )
  })
}

// Returns none if the model was deleted while its job waited. `earlier_tries` is how many have
// failed, whether here or while their outcome was being saved.
fn run(operator: Operator, job: Job, earlier_tries: Int) -> Outcome? {
  claim before training_job.build(given, _) {
    any files_of(_, viewer, id) returned some(files) {
      viewer.team() == job.team and id == job.id and given == files
    }
  }

  claim before report_job.build(given) {
    any inputs_of(_, viewer, id) returned some(inputs) {
      viewer.team() == job.team and id == job.id and identical(given, inputs)
    }
  }

  claim if succeeds and earlier_tries >= max_tries {
    match job.work {
      :training => result is some(:training(:failed(:stopped)))
      :report => result is some(:report(:failed(:stopped)))
    }
  }

  claim if succeeds and earlier_tries < max_tries {
    match result {
      none => if job.work is :training { files_of returned none } else { inputs_of returned none }
      some(:training(status)) => job.work is :training
        and any training_job.build(_, _) returned built { identical(built, status) }
      some(:report(status)) => job.work is :report
        and any report_job.build(_) returned built { identical(built, status) }
    }
  }

  if earlier_tries >= max_tries { return give_up(job) }
  worker = access.worker_for(operator, job.team)
  outcome = match job.work {
    :training => {
      files = try files_of(database.state(), worker, job.id)
      cores.compute(() => Outcome.training(training_job.build(files)))
    }
    :report => {
      inputs = try inputs_of(database.state(), worker, job.id)
      cores.compute(() => Outcome.report(report_job.build(inputs)))
    }
  }

  // Being interrupted, or finding the server busy, doesn't use up a try.
  outcome else fail jobs.again_in(1s)
}

fn give_up(job: Job) -> Outcome {
  logging.error("{job.work} stopped", [("model", "{job.id}"), ("reason", "every try failed")])
  match job.work {
    :training => :training(:failed(:stopped))
    :report => :report(:failed(:stopped))
  }
}

fn save(edit state: State, edit tx: Tx, operator: Operator, job: Job, outcome: Outcome) {
  claim before training_job.save(key: model) { model == (job.team, job.id) }
  claim before report_job.save(key: model) { model == (job.team, job.id) }

  key = (job.team, job.id)
  match outcome {
    :training(status) => training_job.save(edit state, edit tx, operator, key, status)
    :report(status) => report_job.save(edit state, edit tx, operator, key, status)
  }
}
