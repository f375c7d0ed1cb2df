// The routes that list, show and delete a team's batches.
import codec
import error
import json { Json }
import sha256
import server/http { Request, Response, SignedIn }
import server/verbs { Verbs }
import ./access
import ./corrections { AsOf }
import ./deleting
import ./model_files
import ./paging
import ./state { BatchSummary, CorrectedFile, database, State }

pub fn add_routes(edit router: http.Router<Text>) {
  router.read("GET /batches", list)
  router.read("GET /batches/:id", show)
  router.write("DELETE /batches/:id", delete)
}

data BatchList { batches: List<BatchSummary>, next: Text? }
BatchList is Json { writes_null = true }

fn list(caller: SignedIn<Text>, request: Request, wanted: paging.Page) -> BatchList {
  database.read(request, state => {
    viewer = access.viewer_for(caller)
    rows = state.batches.all().under(viewer.team()).reversed()
    page =
      rows.page(wanted.from, wanted.limit, ((_, id), stored) => { viewer.own(stored).summary(id) })

    BatchList { batches: page.items, next: page.next }
  })
}

// An auditor can match `sha256` against their own copy of the file.
pub data FileSummary is Json { name: Text, label: Text, bytes: Int, sha256: Text }
pub data BatchDetail is Json { id: Text, uploaded_at: Moment, files: List<FileSummary> }

// An empty `model` is an id that no model has, so that it can't show the latest labels by mistake.
data Labeling { model: Text? }
Labeling is http.Query { null_is_none = false }

fn show(caller: SignedIn<Text>, request: Request, id: Str, wanted: Labeling) -> BatchDetail {
  database.read(request, state => detail(state, access.viewer_for(caller), id, wanted.model))
}

// Shows the labels that this model was asked for with, or else the latest.
pub fn detail(state: State, viewer: access.Viewer, id: Str, model_id: Str?) -> BatchDetail {
  claim if succeeds and model_id is some(model) {
    trained_on = model_files.texts_in(
      state.batch_at(viewer.key(id)),
      state.corrections_at(viewer.key(id)),
      model,
    )

    state.model_at(viewer.key(model)) is some(entry)
      and entry.batches.has(id)
      and result.files.size == trained_on.size
      and every at, file in result.files { file.label == trained_on[at].label }
  }

  if model_id is some(model) and not viewer.model(state, model).batches.has(id) {
    fail error.not_found()
  }

  as_of = if model_id is some(model) { AsOf.model(model) } else { AsOf.now }
  viewer.with_batch(state, id, batch => {
    files = batch.map_files(as_of, file => file_summary(file))
    BatchDetail { id, uploaded_at: batch.uploaded.uploaded_at, files }
  })
}

pub fn file_summary(take file: CorrectedFile) -> FileSummary {
  FileSummary {
    name: file.name,
    label: file.label,
    bytes: file.text.size,
    sha256: codec.hex(sha256.sha256(file.text)),
  }
}

fn delete(caller: SignedIn<Text>, request: Request, id: Str) -> Response {
  deleting.write(request, caller, (state, tx) => {
    key = access.writer_for(tx).key(id)
    if not state.batches.has(key) { fail error.not_found() }
    state.batches.remove(key)
    state.corrections.remove(key)
    http.empty(204)
  })
}
