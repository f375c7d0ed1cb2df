// The routes that start, list, show and delete a team's models.
import error
import format
import json { Json }
import server/http { Accepted, Request, Response, SignedIn }
import server/private_rows { Private }
import server/verbs { Verbs }
import ./access
import ./deleting
import ./job_queue
import ./paging
import ./state { database, Failure, ModelEntry, State }

pub fn add_routes(edit router: http.Router<Text>) {
  router.write("POST /models", create)
  router.read("GET /models", list)
  router.read("GET /models/:id", show)
  router.write("DELETE /models/:id", delete)
}

pub data ModelSummary is Json {
  id: Text,
  status: Text,
  requested_at: Moment,
  finished_at: Moment?,
  fingerprint: Text?,
  failure: Failure?,
}

fn summary(id: Str, entry: ModelEntry) -> ModelSummary {
  ModelSummary {
    id,
    status: entry.status.name,
    requested_at: entry.requested_at,
    finished_at: entry.finished_at,
    fingerprint: entry.trained()?.fingerprint,
    failure: if entry.status is :failed(reason) { reason } else { none },
  }
}

// Leaving `batches` out means all that the team has at this moment.
data NewModel is Json { batches: List<Text>? }

fn create(caller: SignedIn<Text>, request: Request, new: NewModel) -> Response {
  database.write(request, caller, (state, tx) => {
    viewer = access.writer_for(tx)
    id = tx.new_id()
    entry = ModelEntry { requested_at: tx.now, batches: chosen_batches(state, viewer, new) }
    state.models.insert(viewer.key(id), Private(tx.user_id, entry))
    job_queue.enqueue(edit tx, id, :training)
    Accepted(summary(id, entry)).respond()
  })
}

// A batch that's named twice is only used once.
fn chosen_batches(state: State, viewer: access.Viewer, new: NewModel) -> List<Text> {
  claim if succeeds {
    every id: Text {
      result.has(id) == match new.batches {
        some(named) => named.has(id)
        none => state.batches.row(viewer.key(id)) is not none
      }
    }
  }

  claim if succeeds {
    every at in 1..result.size { result[at - 1] < result[at] }
  }

  claim if succeeds {
    result.size >= 1 and every id in result { state.batches.has(viewer.key(id)) }
  }

  var ids = new.batches else state.batches.all().under(viewer.team()).keys().map(key => key.1)
  if ids.is_empty() {
    fail error.new(422, "There are no batches to train on.", code: "no_batches")
  }

  if not ids.all(id => state.batches.has(viewer.key(id))) {
    fail error.new(404, "One of those batches doesn't exist.", code: "unknown_batch")
  }

  ids.sort()
  ids.dedup()
  ids
}

data ModelList { models: List<ModelSummary>, next: Text? }
ModelList is Json { writes_null = true }

fn list(caller: SignedIn<Text>, request: Request, wanted: paging.Page) -> ModelList {
  database.read(request, state => {
    viewer = access.viewer_for(caller)
    rows = state.models.all().under(viewer.team()).reversed()
    page =
      rows.page(wanted.from, wanted.limit, ((_, id), stored) => { summary(id, viewer.own(stored)) })

    ModelList { models: page.items, next: page.next }
  })
}

pub data LabelSummary { label: Text, files: Int, tokens: Int }

pub data ModelDetail is Json {
  summary: format.Flat<ModelSummary>,
  batches: List<Text>,
  vocabulary_size: Int?,
  labels: List<LabelSummary>?,
}

fn show(caller: SignedIn<Text>, request: Request, id: Str) -> ModelDetail {
  database.read(request, state => detail(state, access.viewer_for(caller), id))
}

pub fn detail(state: State, viewer: access.Viewer, id: Str) -> ModelDetail {
  entry = viewer.model(state, id)
  model = entry.trained()?.model.value
  ModelDetail {
    summary: format.Flat(summary(id, entry)),
    batches: entry.batches,
    vocabulary_size: model?.vocabulary_size,
    labels: model.map(it => it.labels.map((label, tally) => {
      LabelSummary { label, files: tally.files, tokens: tally.total }
    })),
  }
}

// The job of a pending model or report stays in the queue, and finds that there's nothing to do.
fn delete(caller: SignedIn<Text>, request: Request, id: Str) -> Response {
  deleting.write(request, caller, (state, tx) => {
    key = access.writer_for(tx).key(id)
    if not state.models.has(key) { fail error.not_found() }
    state.models.remove(key)
    state.reports.remove(key)
    http.empty(204)
  })
}
