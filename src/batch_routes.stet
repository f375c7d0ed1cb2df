// The routes for a team's batches of labeled files.
import codec
import error
import json { Json }
import multipart
import sha256
import server/http { Created, Request, Response, SignedIn }
import server/private_rows { Private }
import server/saved_state { Tx }
import server/verbs { Verbs }
import ./access
import ./compact { Compact }
import ./corpus { has_nul, Label, label_fault }
import ./corrections { Correction }
import ./deleting
import ./model_files
import ./paging
import ./receipts
import ./state { Batch, BatchSummary, database, File, FileName, State }

const max_upload_bytes = 10_000_000

pub fn add_routes(edit router: http.Router<Text>) {
  router.with(http.Options { max_body: max_upload_bytes, cpu: 2s }, group => {
    group.write("POST /batches", upload)
  })

  router.read("GET /batches", list)
  router.read("GET /batches/:id", show)
  router.write("PATCH /batches/:id/files/:number", correct)
  router.write("DELETE /batches/:id", delete)
}

fn summary(id: Str, batch: Batch) -> BatchSummary {
  BatchSummary {
    id,
    uploaded_at: batch.uploaded_at,
    file_count: batch.files.value.size,
    bytes: batch.files.value.sum(file => file.text.size),
  }
}

fn upload(caller: SignedIn<Text>, request: Request, form: multipart.Form) -> Response {
  sent = labeled_files(form)
  keyed = receipts.keyed_upload(request, sent)

  // The write would find this out too, but a full server may refuse it first.
  if keyed is some(repeat) and receipts.is_key_used(caller, repeat) {
    return receipts.answer_repeat(caller, repeat)
  }

  files: NewFiles = Compact(sent)
  database.write(request, caller, (state, tx) => {
    id = tx.new_id()
    batch = Batch { uploaded_at: tx.now, files }
    reply = summary(id, batch)
    state.batches.insert(access.writer_for(tx).key(id), Private(tx.user_id, batch))
    if keyed is some(first) { receipts.save(edit state, tx, first, reply) }
    Created(reply).respond()
  }) catch error.Error { code: "already_done", .. } {
    receipts.answer_repeat(caller, keyed else panic("only a request with a key is already done"))
  }
}

// What `State.rules` asks of a new batch. It's a type so that the proof of those rules can use it.
type NewFiles = Compact<List<File>> where it.value.all(file => file.is_fit_to_upload())

// Pairs the first `label` field with the first file, the second with the second, and so on.
fn labeled_files(form: multipart.Form) -> List<File> {
  claim if succeeds {
    result.size == form.files.size and result.size >= 1 and every at, file in result {
      file.text.bytes == form.files[at].content
        and form.fields.get_all("label").get(at) == file.label
    }
  }

  labels = form.fields.get_all("label")

  // A part that has no file name arrives as a field, and ignoring it would lose a file.
  if labels.size != form.fields.all.size {
    fail error.bad_request("Send only label fields, and files that have names.", code: "bad_field")
  }

  if form.files.is_empty() {
    fail error.bad_request("Send at least one file.", code: "no_files")
  }

  if labels.size != form.files.size {
    fail error.bad_request("Send one label field for each file.", code: "unpaired_labels")
  }

  var files = List<File>()
  for at, file in form.files { files.push(labeled_file(at + 1, labels[at], file)) }
  files
}

fn labeled_file(number: Int, label: Str, file: multipart.UploadedFile) -> File {
  File {
    name: FileName.of(file.header.client_file_name)
      else fail error.bad_request("File {number}'s name is over 1,000 bytes.", code: "bad_name"),
    label: new_label(number, label),
    text: new_text(number, file.content),
  }
}

fn new_label(number: Int, sent: Str) -> Label {
  label = Label.of(sent) else fail error.bad_request(
    "Label {number} must be 1 to 100 bytes, with no control characters or spaces at its ends.",
    code: "bad_label",
  )

  if label_fault(label) is some(fault) {
    fail error.bad_request("Label {number} {fault.problem}.", code: "bad_label")
  }

  label
}

fn new_text(number: Int, content: [u8]) -> Str {
  text =
    content.utf8() else fail error.bad_request("File {number} isn't UTF-8 text.", code: "not_text")

  if has_nul(text) {
    fail error.bad_request("File {number} has a NUL byte, so it may be UTF-16.", code: "not_text")
  }

  text
}

data BatchList { batches: List<BatchSummary>, next: Text? }
BatchList is Json { writes_null = true }

fn list(caller: SignedIn<Text>, request: Request, wanted: paging.Page) -> BatchList {
  database.read(request, state => {
    viewer = access.viewer_for(caller)
    rows = state.batches.all().under(viewer.team()).reversed()
    page =
      rows.page(wanted.from, wanted.limit, ((_, id), stored) => { summary(id, viewer.own(stored)) })

    BatchList { batches: page.items, next: page.next }
  })
}

// An auditor can match `sha256` against their own copy of the file.
pub data FileSummary is Json { name: Text, label: Text, bytes: Int, sha256: Text }
pub data BatchDetail is Json { id: Text, uploaded_at: Moment, files: List<FileSummary> }

// An empty `model` is an id that no model has, so that it can't show the latest labels by mistake.
data Labeling { model: Text? }
Labeling is http.Query { null_is_none = false }

fn show(caller: SignedIn<Text>, request: Request, id: Str, wanted: Labeling) -> BatchDetail {
  database.read(request, state => detail(state, access.viewer_for(caller), id, wanted.model))
}

// Shows the labels that this model was asked for with, or else the latest.
pub fn detail(state: State, viewer: access.Viewer, id: Str, model_id: Str?) -> BatchDetail {
  claim if succeeds and model_id is some(model) {
    trained_on = model_files.texts_in(
      state.batch_at(viewer.key(id)),
      state.corrections_at(viewer.key(id)),
      model,
    )

    state.model_at(viewer.key(model)) is some(entry)
      and entry.batches.has(id)
      and result.files.size == trained_on.size
      and every at, file in result.files { file.label == trained_on[at].label }
  }

  if model_id is some(model) and not viewer.model(state, model).batches.has(id) {
    fail error.not_found()
  }

  viewer.with_batch(state, id, batch => {
    files = viewer.with_corrections(state, id, corrected => {
      List.filled_by(batch.files.value.size, at => {
        label = match model_id {
          some(model) => corrected.seen_by(model, at + 1)
          none => corrected.latest(at + 1)
        }

        file_summary(batch.files.value[at], label)
      })
    })

    BatchDetail { id, uploaded_at: batch.uploaded_at, files }
  })
}

fn file_summary(file: File, corrected: Label?) -> FileSummary {
  FileSummary {
    name: file.name,
    label: corrected else file.label,
    bytes: file.text.size,
    sha256: codec.hex(sha256.sha256(file.text)),
  }
}

// This isn't a Label, so that a bad one gets the same refusal as in an upload.
data Relabeling is Json { label: Text }

fn correct(
  caller: SignedIn<Text>,
  request: Request,
  id: Str,
  number: Int,
  sent: Relabeling,
) -> Response {
  label = new_label(number, sent.label)

  // Other writers would wait while a large file was hashed, and its text never changes.
  shown = database.read(request, state => {
    with_file(state, access.viewer_for(caller), id, number, file => file_summary(file, label))
  })

  database.write(request, caller, (state, tx) => {
    relabel(edit state, edit tx, id, number, label)
    http.json_of(200, shown)
  })
}

fn with_file<R: Owned>(
  state: State,
  viewer: access.Viewer,
  id: Str,
  number: Int,
  use: fn(File) -> R,
) -> R {
  error.found(viewer.with_batch(state, id, batch => {
    if 1 <= number <= batch.files.value.size {
      some(use(batch.files.value[number - 1]))
    } else {
      none
    }
  }))
}

fn relabel(edit state: State, edit tx: Tx, id: Str, number: Int, label: Label) {
  spec key = ((old tx).user_id, id)
  claim identical(state, State { ..old state, corrections: state.corrections })
  claim state.corrections.differs_only_at(old state.corrections, key)
  claim if fails { identical(state, old state) }
  claim succeeds
    == (state.batches.row(key)?.owner == key.0
      and state.batch_at(key) is some(batch)
      and 1 <= number <= batch.files.value.size)
  claim if succeeds and state.batch_at(key) is some(batch) {
    every at, file in batch.files.value {
      (state.corrections_at(key).latest(at + 1) else file.label)
        == if at + 1 == number {
          label
        } else {
          (old state).corrections_at(key).latest(at + 1) else file.label
        }
    }
  }

  viewer = access.writer_for(tx)
  uploaded = with_file(state, viewer, id, number, file => copy file.label)
  var corrected = viewer.with_corrections(state, id, it => copy it)
  if (corrected.latest(number) else uploaded) == label { return }

  model_ids = state.models_using(viewer.key(id))
  corrected.add(number, uploaded, Correction { id: tx.new_id(), label }, model_ids)
  state.corrections.put(viewer.key(id), Private(tx.user_id, corrected))
}

fn delete(caller: SignedIn<Text>, request: Request, id: Str) -> Response {
  deleting.write(request, caller, (state, tx) => {
    key = access.writer_for(tx).key(id)
    if not state.batches.has(key) { fail error.not_found() }
    state.batches.remove(key)
    state.corrections.remove(key)
    http.empty(204)
  })
}
