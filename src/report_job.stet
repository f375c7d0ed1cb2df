// Makes a model's report in the background, as a job in the trainings' queue.
import cores
import logging
import server/jobs
import server/private_rows { Private }
import server/saved_state { Operator, Tx }
import ./access
import ./compact { Compact }
import ./corpus { LabeledText }
import ./model { Model }
import ./model_files { files_in, files_of }
import ./report { Place }
import ./state { database, ReportStatus, State }
import ./training_job { Job, max_tries }

// Returns none if the report was deleted while it waited.
pub fn run(operator: Operator, job: Job, earlier_tries: Int) -> ReportStatus? {
  claim before build(given) {
    any inputs_of(_, viewer, id) returned some(inputs) {
      viewer.team() == job.team and id == job.id and identical(given, inputs)
    }
  }

  claim if succeeds {
    match result {
      none => inputs_of returned none
      some(status) => if earlier_tries >= max_tries {
        status is :failed(:stopped)
      } else {
        any build(_) returned built { identical(built, status) }
      }
    }
  }

  if earlier_tries >= max_tries {
    logging.error("report stopped", [("model", "{job.id}"), ("reason", "every try failed")])
    return ReportStatus.failed(:stopped)
  }

  inputs = try inputs_of(database.state(), access.worker_for(operator, job.team), job.id)

  // Being interrupted, or finding the server busy, doesn't use up a try.
  cores.compute(() => build(inputs)) else fail jobs.again_in(1s)
}

data Inputs { model: Frozen<Model>, files: List<LabeledText>, places: List<Place> }

// Returns the model, with every file of each of its batches.
fn inputs_of(state: State, viewer: access.Viewer, id: Str) -> Inputs? {
  claim if succeeds {
    match result {
      none => state.reports.row(viewer.key(id)) is none
      some(inputs) => state.model_at(viewer.key(id)) is some(entry)
        and entry.status is :ready(trained)
        and identical(inputs.model, trained.model.value)
        and inputs.files == files_in(state, viewer.key(id), entry.batches)
    }
  }

  if not state.reports.has(viewer.key(id)) { return none }
  files = files_of(state, viewer, id) else panic("no report outlasts its model")
  var places = List<Place>()
  for batch in viewer.model(state, id).batches {
    file_count = viewer.with_batch(state, batch, it => it.files.value.size)
    for file in 1..=file_count { places.push(Place { batch, file }) }
  }

  Inputs { model: viewer.ready_model(state, id), files, places }
}

fn build(inputs: Inputs) -> ReportStatus {
  claim match report.build(inputs.model, inputs.files, inputs.places) {
    some(built) => result is :ready(kept) and identical(kept.value, Frozen.of(built))
    none => result is :failed(:too_few_texts)
  }

  built =
    report.build(inputs.model, inputs.files, inputs.places) else return :failed(:too_few_texts)

  :ready(Compact(built))
}

pub fn save(edit state: State, edit tx: Tx, operator: Operator, job: Job, outcome: ReportStatus?) {
  spec key = (job.team, job.id)
  claim identical(state.models, old state.models) and identical(state.batches, old state.batches)
  claim state.reports.differs_only_at(old state.reports, key)
  claim if succeeds and outcome is not none and (old state).reports.row(key) is not none {
    identical(state.report_at(key), outcome)
  }

  // The report may also have been deleted while it was being made.
  if outcome is some(status) and state.reports.has((job.team, job.id)) {
    tx.act_for(operator, job.team)
    finish(edit state, tx, job.id, status)
  }
}

fn finish(edit state: State, tx: Tx, id: Str, status: ReportStatus) {
  viewer = access.writer_for(tx)
  if viewer.report(state, id) is not some(:pending) or not state.models.has(viewer.key(id)) {
    panic("a pending report has its model and one job, whose outcome is saved once")
  }

  state.reports.put(viewer.key(id), Private(tx.user_id, status))
}
