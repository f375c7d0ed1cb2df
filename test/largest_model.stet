// Runs the built server on about the most that its limits allow: 63 MB of files, 500 labels and a
// million counts. It's killed as soon as it has accepted the training.
import codec
import exec
import sha256
import web
import ./helpers/client { Model, classify, sign_up, start_training, upload, when_ready }
import ./helpers/forms { label_count, largest_form, words_of, words_per_label }
import ./helpers/server { shut_down, start }

const batch_count = 7

fn check_results(api: web.Client, model: Model) {
  if model.labels.sum(label => label.tokens) != batch_count * label_count * words_per_label {
    panic("tokens were lost")
  }

  exported = api.get("/models/{model.id}/export").body
  if codec.hex(sha256.sha256(exported)) != model.fingerprint { panic("the export has changed") }

  table = api.get("/models/{model.id}/top-tokens.csv?limit=200")
  if table.text().count("\n") != 1 + label_count * 200 { panic("the table has the wrong size") }

  // The 15 labels from 95 to 109 tie, and "label 100" sorts first.
  message = List.filled_by(15, i => words_of(95 + i)).join(" ")
  if classify(api, model.id, message) != "label 100" { panic("the tie went to the wrong label") }
}

fn main() {
  var server = start()
  api = sign_up()
  for _ in 0..batch_count { _ = upload(api, largest_form()) }
  id = start_training(api)

  _ = exec.stop(server, :kill, 0s)
  server = start()
  model = when_ready(api, id)
  retrained = when_ready(api, start_training(api))
  if retrained.fingerprint != model.fingerprint { panic("retraining gave another model") }

  shut_down(server)
  server = start()
  check_results(api, model)
  shut_down(server)
}
