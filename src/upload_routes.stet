// The route that saves a form of labeled files as a batch.
import error
import multipart
import server/http { Created, Request, Response, SignedIn }
import server/private_rows { Private }
import server/verbs { Verbs }
import ./access
import ./compact { Compact }
import ./receipts { KeyedUpload }
import ./state { Batch, database, File }
import ./upload_form { labeled_files }

const max_upload_bytes = 10_000_000

pub fn add_routes(edit router: http.Router<Text>) {
  router.with(http.Options { max_body: max_upload_bytes, cpu: 2s }, group => {
    group.write("POST /batches", upload)
  })
}

fn upload(caller: SignedIn<Text>, request: Request, form: multipart.Form) -> Response {
  sent = labeled_files(form)
  keyed = receipts.keyed_upload(request, sent)
  save_unless_key_is_used(caller, request, sent, keyed)
    else receipts.answer_repeat(caller, keyed else panic("an upload with no key is always new"))
}

// Returns none, and saves nothing, if the upload's idempotency-key has been used.
fn save_unless_key_is_used(
  caller: SignedIn<Text>,
  request: Request,
  take sent: List<File>,
  keyed: KeyedUpload?,
) -> Response? {
  // The write would find this out too, but a full server may refuse it first.
  if keyed is some(repeat) and receipts.is_key_used(caller, repeat) { return none }

  files: NewFiles = Compact(sent)
  database.write(request, caller, (state, tx) => {
    id = tx.new_id()
    batch = Batch(tx.now, files)
    reply = batch.summary(id)
    state.batches.insert(access.writer_for(tx).key(id), Private(tx.user_id, batch))
    if keyed is some(first) { receipts.save(edit state, tx, first, reply) }
    Created(reply).respond()
  }) catch error.Error { code: "already_done", .. } {
    return none
  }
}

// What `State.rules` asks of a new batch. It's a type so that the proof of those rules can use it.
type NewFiles = Compact<List<File>> where it.value.all(file => file.is_fit_to_upload())
