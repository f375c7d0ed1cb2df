// The job that makes a model's report and saves it. job_queue.stet runs it.
import server/private_rows { Private }
import server/saved_state { Operator, Tx }
import ./access
import ./compact { Compact }
import ./corpus { LabeledText }
import ./model { Model }
import ./model_files { files_in, files_of }
import ./report { Place }
import ./state { Key, ReportStatus, State }

pub data Inputs { model: Frozen<Model>, files: List<LabeledText>, places: List<Place> }

// Returns the model, with every file of each of its batches.
pub fn inputs_of(state: State, viewer: access.Viewer, id: Str) -> Inputs? {
  claim if succeeds {
    match result {
      none => state.reports.row(viewer.key(id)) is none
      some(inputs) => state.model_at(viewer.key(id)) is some(entry)
        and entry.status is :ready(trained)
        and identical(inputs.model, trained.model.value)
        and inputs.files == files_in(state, viewer.key(id), entry.batches)
    }
  }

  if not state.reports.has(viewer.key(id)) { return none }
  files = files_of(state, viewer, id) else panic("no report outlasts its model")
  var places = List<Place>()
  for batch in viewer.model(state, id).batches {
    file_count = viewer.with_batch(state, batch, it => it.uploaded.file_count())
    for file in 1..=file_count { places.push(Place { batch, file }) }
  }

  Inputs { model: viewer.ready_model(state, id), files, places }
}

pub fn build(inputs: Inputs) -> ReportStatus {
  claim match report.build(inputs.model, inputs.files, inputs.places) {
    some(built) => result is :ready(kept) and identical(kept.value, Frozen.of(built))
    none => result is :failed(:too_few_texts)
  }

  built =
    report.build(inputs.model, inputs.files, inputs.places) else return :failed(:too_few_texts)

  :ready(Compact(built))
}

pub fn save(edit state: State, edit tx: Tx, operator: Operator, key: Key, status: ReportStatus) {
  claim identical(state.models, old state.models) and identical(state.batches, old state.batches)
  claim state.reports.differs_only_at(old state.reports, key)
  claim if succeeds and (old state).reports.row(key) is not none {
    identical(state.report_at(key), some(status))
  }

  // The report may have been deleted while it was being made.
  if state.reports.has(key) {
    tx.act_for(operator, key.0)
    finish(edit state, tx, key.1, status)
  }
}

fn finish(edit state: State, tx: Tx, id: Str, status: ReportStatus) {
  viewer = access.writer_for(tx)
  if viewer.report(state, id) is not some(:pending) or not state.models.has(viewer.key(id)) {
    panic("a pending report has its model and one job, whose outcome is saved once")
  }

  state.reports.put(viewer.key(id), Private(tx.user_id, status))
}
