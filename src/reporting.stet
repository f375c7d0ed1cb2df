// Makes a model's report in the background, as a job in the trainings' queue.
import cores
import logging
import server/jobs
import server/private_rows { Private }
import server/saved_state { Operator, Tx }
import ./access
import ./corpus { LabeledText }
import ./model { Model }
import ./report { Place }
import ./results
import ./state { database, ReportStatus, State }
import ./training { files_of, Job, max_tries }

// Returns none if the report was deleted while it waited.
pub fn run(operator: Operator, job: Job, earlier_tries: Int) -> ReportStatus? {
  if earlier_tries >= max_tries {
    logging.error("report stopped", [("model", "{job.id}"), ("reason", "every try failed")])
    return ReportStatus.failed(:stopped)
  }

  inputs = try inputs_of(database.state(), access.worker_for(operator, job.team), job.id)

  // Being interrupted, or finding the server busy, doesn't use up a try.
  cores.compute(() => build(inputs)) else fail jobs.again_in(1s)
}

data Inputs { model: Frozen<Model>, files: List<LabeledText>, places: List<Place> }

fn inputs_of(state: State, viewer: access.Viewer, id: Str) -> Inputs? {
  if not state.reports.has(viewer.key(id)) { return none }
  files = files_of(state, viewer, id) else panic("no report outlasts its model")
  var places = List<Place>()
  for batch in viewer.model(state, id).batches {
    file_count = viewer.with_batch(state, batch, it => it.files.size)
    for file in 1..=file_count { places.push(Place { batch, file }) }
  }

  Inputs { model: results.ready_model(state, viewer, id), files, places }
}

fn build(inputs: Inputs) -> ReportStatus {
  built =
    report.build(inputs.model, inputs.files, inputs.places) else return :failed(:too_few_texts)

  :ready(Frozen.of(built))
}

pub fn save(edit state: State, edit tx: Tx, operator: Operator, job: Job, outcome: ReportStatus?) {
  // The report may also have been deleted while it was being made.
  if outcome is some(status) and state.reports.has((job.team, job.id)) {
    tx.act_for(operator, job.team)
    finish(edit state, tx, job.id, status)
  }
}

fn finish(edit state: State, tx: Tx, id: Str, status: ReportStatus) {
  viewer = access.writer_for(tx)
  if viewer.report(state, id) is not some(:pending) or not state.models.has(viewer.key(id)) {
    panic("a pending report has its model and one job, whose outcome is saved once")
  }

  state.reports.put(viewer.key(id), Private(tx.user_id, status))
}
