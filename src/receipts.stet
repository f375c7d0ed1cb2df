// Answers an upload that's sent under a used idempotency-key. The library keeps the keys, and won't
// make a write twice. But it doesn't compare forms or keep their replies, so it would say that any
// upload under that key is already done. A receipt has what's needed to tell.
import codec
import error
import json
import sha256
import server/http { Created, Request, Response, SignedIn }
import server/jobs
import server/private_rows { Private }
import server/saved_state { Tx }
import ./access
import ./state { BatchSummary, database, File, Receipt, State }

// The key is hashed too, since it may be too long for a table.
pub data KeyedUpload { key_hash: Text, files_hash: Text }

// Returns none if the request has no key, or one that can't be read, which the write will refuse.
pub fn keyed_upload(request: Request, files: [File]) -> KeyedUpload? {
  header = request.header("idempotency-key") catch _ { none }
  key = try header
  parts = files.map(file => (file.name[..], file.label[..], hash(file.text)))
  KeyedUpload { key_hash: hash(key), files_hash: hash(json.encode(parts)) }
}

fn hash(text: Str) -> Text { codec.hex(sha256.sha256(text)) }

// Call this in the change that saves the batch. It replaces the receipt of a key that has expired.
pub fn save(edit state: State, tx: Tx, sent: KeyedUpload, batch: BatchSummary) {
  receipt = Receipt { files_hash: sent.files_hash, batch }
  state.receipts.put(access.writer_for(tx).key(sent.key_hash), Private(tx.user_id, receipt))
}

pub fn is_key_used(caller: SignedIn<Text>, sent: KeyedUpload) -> Bool {
  receipt = access.viewer_for(caller).receipt(database.state(), sent.key_hash) else return false
  Clock.now() < receipt.key_expires_at()
}

pub fn answer_repeat(caller: SignedIn<Text>, sent: KeyedUpload) -> Response {
  Created(first_reply(database.state(), access.viewer_for(caller), sent)).respond().as_repeat()
}

// Returns what the key's first upload was told, and fails unless that had the same files. A key
// that was used before there were receipts has none, so its files can't be known to be the same.
pub fn first_reply(state: State, viewer: access.Viewer, sent: KeyedUpload) -> BatchSummary {
  receipt = viewer.receipt(state, sent.key_hash) else fail key_reused()
  if receipt.files_hash != sent.files_hash { fail key_reused() }
  receipt.batch
}

// This is the library's own refusal on other routes.
pub fn key_reused() -> error.Error {
  error.new_with_cause(
    409,
    "this key was already used for a different request",
    :key_conflict,
    code: "key_reused",
  )
}

pub fn add_expiry(edit router: http.Router<Text>) {
  database.background(edit router, operator => {
    jobs.when_due(
      database,
      it => it.receipts.times(by => by.expires),
      (state, tx, key) => {
        tx.act_for(operator, key.0)
        state.receipts.remove(key)
      },
    )
  })
}
