// Runs the built server on about the most that its limits allow: 63 MB of files, 500 labels and a
// million counts. It's killed as soon as it has accepted the training.
import codec
import exec
import json { Json }
import multipart
import settings
import sha256
import tasks
import web

data Login is Json { name: Text, password: Text }
data Joined is Json { token: Text }
data Message is Json { text: Text }
data Verdict is Json { label: Text }
data LabelSummary { tokens: Int }

data Model is Json {
  id: Text,
  status: Text,
  fingerprint: Text = "",
  labels: List<LabelSummary> = [],
}

const label_count = 500
const words_per_label = 2_000
const batch_count = 7

// Starts the server, and waits until it says that it's ready.
fn start() -> exec.Child {
  program = settings.program("PROGRAM") else panic("PROGRAM isn't set")
  options = exec.Start { output: :pipe, error: :inherit, overrides: exec.any_environment() }
  :started(server) = exec.start(program, options) else panic("the server didn't start")
  if Exec.stream(server, :output)?.next() is none { panic("the server didn't start") }
  server
}

// No two labels share a word. Each word takes 8 bytes with its space.
fn words_of(label: Int) -> Text {
  List.filled_by(words_per_label, i => "{1_000_000 + label * words_per_label + i}").join(" ")
}

fn upload(api: web.Client) {
  labels = List.filled_by(label_count, label => "label {label}")
  texts = List.filled_by(label_count, label => words_of(label) + " ".repeat(2_000))
  var parts = List<multipart.Part>()
  for at, label in labels {
    parts.extend([:field("label", label), :file("file", "a.txt", "text/plain", texts[at])])
  }

  form = multipart.encode(parts)
  for _ in 0..batch_count {
    _ = api.post("/batches", :bytes(form.content_type, form.body))
  }
}

fn when_ready(api: web.Client, id: Str) -> Model {
  for _ in 0..600 {
    model = api.get_json<Model>("/models/{id}")
    if model.status == "ready" { return model }
    if model.status != "pending" { panic("training failed") }
    _ = tasks.sleep(100ms)
  }

  panic("training took over a minute")
}

fn check_results(api: web.Client, model: Model) {
  if model.labels.sum(label => label.tokens) != batch_count * label_count * words_per_label {
    panic("tokens were lost")
  }

  exported = api.get("/models/{model.id}/export").body
  if codec.hex(sha256.sha256(exported)) != model.fingerprint { panic("the export has changed") }

  table = api.get("/models/{model.id}/top-tokens.csv?limit=200")
  if table.text().count("\n") != 1 + label_count * 200 { panic("the table has the wrong size") }

  // The 15 labels from 95 to 109 tie, and "label 100" sorts first.
  message = Message { text: List.filled_by(15, i => words_of(95 + i)).join(" ") }
  verdict = api.post_json<Verdict>("/models/{model.id}/classify", json.encode(message))
  if verdict.label != "label 100" { panic("the tie went to the wrong label") }
}

fn main() {
  url = settings.url("URL") else panic("URL isn't set")
  var api = web.Client { site: web.site(url) }, server = start()
  login = Login { name: "support", password: "a long password" }
  token = api.post_json<Joined>("/join", json.encode(login)).token
  api.auth = web.bearer_from_secret(copy token, url)
  upload(api)
  id = api.post_json<Model>("/models", `{}`).id

  _ = exec.stop(server, :kill, 0s)
  server = start()
  model = when_ready(api, id)
  retrained = when_ready(api, api.post_json<Model>("/models", `{}`).id)
  if retrained.fingerprint != model.fingerprint { panic("retraining gave another model") }

  if exec.stop(server, :term, 30s) is not :exited(0) { panic("the server didn't stop cleanly") }
  server = start()
  check_results(api, model)
  _ = exec.stop(server, :term, 30s)
}
