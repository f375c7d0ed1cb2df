// Calls the built server, and reads its replies.
import json { Json }
import multipart
import settings
import tasks
import uuid
import web

data Login is Json { name: Text, password: Text }
data Joined is Json { token: Text }
data Labeled is Json { label: Text }
pub data Batch is Json { id: Text, files: List<Labeled> = [] }
data BatchList is Json { batches: List<Batch> }
pub data LabelSummary { tokens: Int }

pub data Model is Json {
  id: Text,
  status: Text,
  fingerprint: Text = "",
  failure: Text = "",
  finished_at: Moment? = none,
  labels: List<LabelSummary> = [],
}

data ModelList is Json { models: List<Model> }
pub data Report is Json { status: Text, failure: Text = "", files: Int = 0, right: Int = 0 }

pub fn sign_up(name: Str = "support") -> web.Client { client_from("/join", name) }

pub fn sign_up_many(count: Int) -> List<web.Client> {
  List.filled_by(count, at => sign_up("team{at}"))
}

pub fn log_in(name: Str = "support") -> web.Client { client_from("/login", name) }

fn client_from(path: Url, name: Str) -> web.Client {
  url = settings.url("URL") else panic("URL isn't set")
  var api = web.Client { site: web.site(url) }
  login = Login { name, password: "a long password" }
  token = api.post_json<Joined>(path, json.encode(login)).token
  api.auth = web.bearer_from_secret(copy token, url)
  api
}

pub fn posting(form: multipart.EncodedForm) -> web.Request {
  web.Request { method: "POST", body: :bytes(form.content_type, form.body) }
}

// Returns the batch's id.
pub fn upload(api: web.Client, form: multipart.EncodedForm) -> Text {
  api.request("/batches", posting(form)).parse_json<Batch>().id
}

// Returns the batch's id, or none if the server has no room for it.
pub fn upload_if_room(api: web.Client, form: multipart.EncodedForm) -> Text? {
  :response(response) = api.send("/batches", posting(form)) else panic("there was no reply")
  if response.status is 500 | 503 | 507 { return none }
  if response.status != 201 { panic("an upload got {response.status}") }
  response.parse_json<Batch>().id
}

// The teams take turns to upload this until one is refused.
pub fn fill_up(teams: [web.Client], form: multipart.EncodedForm) {
  var turn = 0
  while upload_if_room(teams[turn % teams.size], form) is not none { turn += 1 }
}

// It isn't repeated, so this fails unless it succeeds at its first try.
pub fn delete(api: web.Client, path: Url) {
  _ = api.request(path, web.Request { method: "DELETE" })
}

pub fn batches_of(api: web.Client) -> List<Batch> { api.get_json<BatchList>("/batches").batches }

pub fn labels_of(api: web.Client, batch: Str) -> List<Text> {
  api.get_json<Batch>("/batches/{batch}").files.map(file => file.label)
}

pub fn labels_for(api: web.Client, batch: Str, model: Str) -> List<Text> {
  api.get_json<Batch>("/batches/{batch}?model={model}").files.map(file => file.label)
}

// Returns the reply's status.
pub fn correct(api: web.Client, batch: Str, number: Int, label: Str) -> Int {
  call = web.Request { method: "PATCH", body: :json(json.object().put("label", label).finish()) }
  :response(response) =
    api.send("/batches/{batch}/files/{number}", call) else panic("there was no reply")
  response.status
}

pub fn naming(batches: [Text]) -> Text { json.object().put("batches", batches).finish() }

pub fn start_training(api: web.Client, body: Str = `{}`) -> Text {
  api.post_json<Model>("/models", body).id
}

// A write may be stopped with a 500 while the server's memory is full. This then repeats it with
// the same key, as README.md says to.
pub fn write_with_key(api: web.Client, path: Url, call: web.Request) -> web.Response {
  patient = web.Client { ..api, retry: web.Retry { max_attempts: 8, statuses: [500] } }
  key = "{uuid.v4(Random.bytes(16))}"
  patient.send(path, web.Request { ..call, headers: [("idempotency-key", key)] })
    .require_success(call)
}

pub fn start_training_with_key(api: web.Client, body: Str = `{}`) -> Text {
  call = web.Request { method: "POST", body: :json(body) }
  write_with_key(api, "/models", call).parse_json<Model>().id
}

pub fn delete_model_with_key(api: web.Client, id: Str) {
  _ = write_with_key(api, "/models/{id}", web.Request { method: "DELETE" })
}

pub fn models_of(api: web.Client) -> List<Model> {
  api.get_json<ModelList>("/models?limit=200").models
}

pub fn when_finished(api: web.Client, id: Str) -> Model {
  for _ in 0..600 {
    model = api.get_json<Model>("/models/{id}")
    if model.status != "pending" { return model }
    _ = tasks.sleep(100ms)
  }

  panic("training took over a minute")
}

pub fn when_ready(api: web.Client, id: Str) -> Model {
  model = when_finished(api, id)
  if model.status != "ready" { panic("training failed") }
  model
}

// Returns the message's label.
pub fn classify(api: web.Client, id: Str, text: Str) -> Text {
  api.post_json<Labeled>("/models/{id}/classify", json.object().put("text", text).finish()).label
}

pub fn start_report(api: web.Client, id: Str) {
  response = api.request("/models/{id}/report", web.Request { method: "POST" })
  if response.status != 202 { panic("no report was started") }
}

pub fn when_reported(api: web.Client, id: Str) -> Report {
  deadline = Clock.monotonic() + 1m
  while Clock.monotonic() < deadline {
    report = api.get_json<Report>("/models/{id}/report")
    if report.status != "pending" { return report }
    _ = tasks.sleep(100ms)
  }

  panic("a report took over a minute")
}

// Returns the table's rows, without its heading or its quotes.
pub fn mistakes_of(api: web.Client, id: Str) -> List<Text> {
  table = api.get("/models/{id}/mistakes.csv").text().replace(`"`, "")
  table.lines()[1..].map(line => copy line)
}
