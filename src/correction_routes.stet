// The route that gives a saved file another label.
import error
import json { Json }
import server/http { Request, Response, SignedIn }
import server/private_rows { Private }
import server/saved_state { Tx }
import server/verbs { Verbs }
import ./access
import ./batch_routes { file_summary }
import ./corpus { Label }
import ./corrections { Correction }
import ./state { CorrectedFile, database, State }
import ./upload_form { new_label }

pub fn add_routes(edit router: http.Router<Text>) {
  router.write("PATCH /batches/:id/files/:number", correct)
}

// This isn't a Label, so that a bad one gets the same refusal as in an upload.
data Relabeling is Json { label: Text }

fn correct(
  caller: SignedIn<Text>,
  request: Request,
  id: Str,
  number: Int,
  sent: Relabeling,
) -> Response {
  label = new_label(number, sent.label)

  // Other writers would wait while a large file was hashed, and its text never changes.
  shown = database.read(request, state => {
    error.found(access.viewer_for(caller).with_batch(state, id, batch => {
      batch.file(number, :now).map(file => file_summary(CorrectedFile { ..file, label }))
    }))
  })

  database.write(request, caller, (state, tx) => {
    relabel(edit state, edit tx, id, number, label)
    http.json_of(200, shown)
  })
}

fn relabel(edit state: State, edit tx: Tx, id: Str, number: Int, label: Label) {
  spec key = ((old tx).user_id, id)
  claim identical(state, State { ..old state, corrections: state.corrections })
  claim state.corrections.differs_only_at(old state.corrections, key)
  claim if fails { identical(state, old state) }
  claim succeeds
    == (state.batches.row(key)?.owner == key.0
      and state.batch_at(key) is some(batch)
      and 1 <= number <= batch.as_uploaded().size)
  claim if succeeds and state.batch_at(key) is some(batch) {
    every at, file in batch.as_uploaded() {
      (state.corrections_at(key).latest(at + 1) else file.label)
        == if at + 1 == number {
          label
        } else {
          (old state).corrections_at(key).latest(at + 1) else file.label
        }
    }
  }

  viewer = access.writer_for(tx)
  latest = error.found(viewer.with_batch(state, id, it => it.file(number, :now)?.label))
  if latest == label { return }

  correction = Correction { id: tx.new_id(), label }
  model_ids = state.models_using(viewer.key(id))
  corrected = viewer.with_batch(state, id, it => it.corrections_with(number, correction, model_ids))
  state.corrections.put(viewer.key(id), Private(tx.user_id, corrected))
}
