// The routes that start a model's report, show it and list its mistakes.
import error
import format
import json { Json }
import server/http { Accepted, Request, Response, SignedIn }
import server/private_rows { Private }
import server/sheets
import server/verbs { Verbs }
import ./access
import ./job_queue
import ./mistakes
import ./report { Mistake, Summary }
import ./state { database, ReportFailure, ReportStatus, State }

pub fn add_routes(edit router: http.Router<Text>) {
  router.write("POST /models/:id/report", start)
  router.read("GET /models/:id/report", show)
  router.read("GET /models/:id/mistakes.csv", download_mistakes)
}

data Progress is Json { status: Text, failure: ReportFailure? }

fn progress(status: ReportStatus) -> Progress {
  Progress { status: status.name, failure: if status is :failed(reason) { reason } else { none } }
}

fn start(caller: SignedIn<Text>, request: Request, id: Str) -> Response {
  database.write(request, caller, (state, tx) => {
    viewer = access.writer_for(tx)
    model = viewer.ready_model(state, id)
    if viewer.report(state, id) is some(status) and status is not :failed(_) {
      return http.json_of(200, progress(status))
    }

    if report.is_too_large(model) {
      fail error.new(
        422,
        "A report needs (files + tokens) × labels to be at most 250 million.",
        code: "too_large",
      )
    }

    state.reports.put(viewer.key(id), Private(tx.user_id, ReportStatus.pending))
    job_queue.enqueue(edit tx, id, :report)
    Accepted(progress(:pending)).respond()
  })
}

data ReadyReport is Json { status: Text, summary: format.Flat<Summary> }

fn show(caller: SignedIn<Text>, request: Request, id: Str) -> Response {
  status = database.read(request, state => status_of(state, access.viewer_for(caller), id))
  :ready(ready) = status else return http.json_of(200, progress(status))
  http.json_of(200, ReadyReport { status: status.name, summary: format.Flat(ready.value.summary) })
}

pub fn status_of(state: State, viewer: access.Viewer, id: Str) -> ReportStatus {
  // This refuses a model just as classifying does.
  _ = viewer.ready_model(state, id)
  viewer.report(state, id)
    else fail error.new(404, "Nobody has asked for this model's report.", code: "no_report")
}

fn download_mistakes(caller: SignedIn<Text>, request: Request, id: Str) -> Response {
  rows = database.read(request, state => mistakes_of(state, access.viewer_for(caller), id))
  sheets.download("mistakes.csv", mistakes.sheet(rows))
}

fn mistakes_of(state: State, viewer: access.Viewer, id: Str) -> List<mistakes.Row> {
  ready = match status_of(state, viewer, id) {
    :ready(made) => made.value
    :pending => fail error.conflict("This model's report isn't ready yet.", code: "pending")
    :failed(_) => fail error.conflict("This model's report failed.", code: "report_failed")
  }

  ready.mistakes.map(mistake => row_for(state, viewer, id, mistake))
}

// The row has the label that the model was trained on, even if it's been corrected since.
pub fn row_for(state: State, viewer: access.Viewer, id: Str, mistake: Mistake) -> mistakes.Row {
  viewer.with_batch(state, mistake.place.batch, batch => {
    file = batch.file(mistake.place.file, :model(id)) else panic("a batch is never edited")
    mistakes.Row { mistake, name: file.name, label: file.label }
  })
}
