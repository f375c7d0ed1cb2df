// Data from before uploads were checked for twin labels and NUL bytes still opens, and gives the
// same answers. old_stores/before_label_checks/ is what that program saved: one batch, with `app
// crash` under U+FEFF `bug` and `a` NUL `b` under `cafe` U+0301, and a model of it. Today's program
// can't write it again.
import web
import ./helpers/client { classify, correct, labels_of, log_in, start_training, upload, when_ready }
import ./helpers/forms { form_of_labels }
import ./helpers/server { shut_down, start_on }

const old_store = embed "old_stores/before_label_checks/"
const batch_id = "06647a962a8a70e0121c198e235fc82a"
const model_id = "06647a962ac1204e586ba9fd72d71446"
const fingerprint = "c2c745312eb791b052d5c2aa92e47dc39d1b5a209c344d648d6ef5ce6fcd7825"

fn check_model(api: web.Client, id: Str) {
  if when_ready(api, id).fingerprint != fingerprint { panic("the fingerprint has changed") }

  if classify(api, id, "crash") != "\u{feff}bug" { panic("a message has another label") }

  table = api.get("/models/{id}/top-tokens.csv?label=cafe%CC%81").text()
  if not table.contains("\"cafe\u{301}\",\"2\",\"b\",\"1\",\"-1.098612288668\"") {
    panic("the top tokens have changed")
  }
}

fn main() {
  server = start_on(old_store)
  api = log_in()

  if labels_of(api, batch_id) != ["\u{feff}bug", "cafe\u{301}"] { panic("the labels have changed") }
  check_model(api, model_id)
  check_model(api, start_training(api))

  // Its labels can be put right one at a time, even on the file with a NUL, but can't be given
  // again.
  if correct(api, batch_id, 2, "cafe\u{301}") != 400 { panic("a twin label was accepted") }
  if correct(api, batch_id, 2, "caf\u{e9}") != 200 { panic("an old file wasn't corrected") }
  if labels_of(api, batch_id) != ["\u{feff}bug", "caf\u{e9}"] { panic("the labels are wrong") }
  check_model(api, model_id)
  if when_ready(api, start_training(api)).fingerprint == fingerprint {
    panic("the correction was ignored")
  }

  // The old batch doesn't get in the way of the team's next upload.
  _ = upload(api, form_of_labels(0, 1))
  shut_down(server)
}
