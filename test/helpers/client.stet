// Calls the built server, and reads its replies.
import json { Json }
import multipart
import settings
import tasks
import uuid
import web
import ./forms { form_of, form_of_labels, label_count }

data Login is Json { name: Text, password: Text }
data Joined is Json { token: Text }
data Labeled { label: Text }
data Batch is Json { id: Text, files: List<Labeled> = [] }
pub data LabelSummary { tokens: Int }

pub data Model is Json {
  id: Text,
  status: Text,
  fingerprint: Text = "",
  failure: Text = "",
  finished_at: Moment? = none,
  labels: List<LabelSummary> = [],
}

data ModelList is Json { models: List<Model> }
pub data Report is Json { status: Text, failure: Text = "", files: Int = 0, right: Int = 0 }

pub fn sign_up(name: Str = "support") -> web.Client { client_from("/join", name) }

pub fn sign_up_many(count: Int) -> List<web.Client> {
  List.filled_by(count, at => sign_up("team{at}"))
}

pub fn log_in(name: Str = "support") -> web.Client { client_from("/login", name) }

fn client_from(path: Url, name: Str) -> web.Client {
  url = settings.url("URL") else panic("URL isn't set")
  var api = web.Client { site: web.site(url) }
  login = Login { name, password: "a long password" }
  token = api.post_json<Joined>(path, json.encode(login)).token
  api.auth = web.bearer_from_secret(copy token, url)
  api
}

pub fn upload_form(api: web.Client, form: multipart.EncodedForm) -> Text {
  json.decode<Batch>(api.post("/batches", :bytes(form.content_type, form.body)).body).id
}

pub fn upload_files(api: web.Client, files: [(Text, Text)]) -> Text {
  upload_form(api, form_of(files))
}

// Returns the batch's id, or none if the server has no room for it.
pub fn try_upload(api: web.Client, form: multipart.EncodedForm) -> Text? {
  call = web.Request { method: "POST", body: :bytes(form.content_type, form.body) }
  :response(response) = api.send("/batches", call) else panic("there was no reply")
  if response.status is 500 | 503 | 507 { return none }
  if response.status != 201 { panic("an upload got {response.status}") }
  response.parse_json<Batch>().id
}

// The teams take turns to upload this until one is refused.
pub fn fill_up(teams: [web.Client], form: multipart.EncodedForm) {
  var turn = 0
  while try_upload(teams[turn % teams.size], form) is not none { turn += 1 }
}

// It isn't repeated, so this fails unless it succeeds at its first try.
pub fn delete(api: web.Client, path: Url) {
  _ = api.request(path, web.Request { method: "DELETE" })
}

// Uploads that batch, and returns its id.
pub fn upload_labels(api: web.Client, first: Int, end: Int) -> Text {
  upload_form(api, form_of_labels(first, end))
}

// Each batch has 9 MB of files, with 500 labels and a million counts.
pub fn upload(api: web.Client, batch_count: Int) {
  for _ in 0..batch_count { _ = upload_labels(api, 0, label_count) }
}

pub fn labels_of(api: web.Client, batch: Str) -> List<Text> {
  api.get_json<Batch>("/batches/{batch}").files.map(file => file.label)
}

pub fn labels_for(api: web.Client, batch: Str, model: Str) -> List<Text> {
  api.get_json<Batch>("/batches/{batch}?model={model}").files.map(file => file.label)
}

// Returns the reply's status.
pub fn correct(api: web.Client, batch: Str, number: Int, label: Str) -> Int {
  call = web.Request { method: "PATCH", body: :json(json.object().put("label", label).finish()) }
  :response(response) =
    api.send("/batches/{batch}/files/{number}", call) else panic("there was no reply")
  response.status
}

pub fn naming(batches: [Text]) -> Text { json.object().put("batches", batches).finish() }

pub fn start_training(api: web.Client, body: Str = `{}`) -> Text {
  api.post_json<Model>("/models", body).id
}

// A write may be stopped with a 500 while the server's memory is full. This then repeats it with
// the same key, as README.md says to.
pub fn write_with_key(api: web.Client, path: Url, call: web.Request) -> web.Response {
  patient = web.Client { ..api, retry: web.Retry { max_attempts: 8, statuses: [500] } }
  key = "{uuid.v4(Random.bytes(16))}"
  patient.send(path, web.Request { ..call, headers: [("idempotency-key", key)] })
    .require_success(call)
}

pub fn start_training_with_key(api: web.Client, body: Str = `{}`) -> Text {
  call = web.Request { method: "POST", body: :json(body) }
  write_with_key(api, "/models", call).parse_json<Model>().id
}

pub fn delete_model_with_key(api: web.Client, id: Str) {
  _ = write_with_key(api, "/models/{id}", web.Request { method: "DELETE" })
}

pub fn model_count(api: web.Client) -> Int { api.get_json<ModelList>("/models").models.size }

pub fn when_finished(api: web.Client, id: Str) -> Model {
  for _ in 0..600 {
    model = api.get_json<Model>("/models/{id}")
    if model.status != "pending" { return model }
    _ = tasks.sleep(100ms)
  }

  panic("training took over a minute")
}

pub fn when_ready(api: web.Client, id: Str) -> Model {
  model = when_finished(api, id)
  if model.status != "ready" { panic("training failed") }
  model
}

pub fn start_report(api: web.Client, id: Str) {
  response = api.request("/models/{id}/report", web.Request { method: "POST" })
  if response.status != 202 { panic("no report was started") }
}

pub fn when_reported(api: web.Client, id: Str) -> Report {
  deadline = Clock.monotonic() + 1m
  while Clock.monotonic() < deadline {
    report = api.get_json<Report>("/models/{id}/report")
    if report.status != "pending" { return report }
    _ = tasks.sleep(100ms)
  }

  panic("a report took over a minute")
}

// Returns the table's rows, without its heading or its quotes.
pub fn mistakes_of(api: web.Client, id: Str) -> List<Text> {
  table = api.get("/models/{id}/mistakes.csv").text().replace(`"`, "")
  table.lines()[1..].map(line => copy line)
}
