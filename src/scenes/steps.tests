// What the scenes share: calling the server, and reading its replies.
import json
import multipart
import tasks
import server/scenarios { Reply, TestClient, anonymous, as_user, becomes_true, set_disk_fault }

pub fn is_refusal(reply: Reply, status: Int, code: Str) -> Bool {
  reply.status() == status and reply.text_at("error") == code
}

pub fn with_key(client: TestClient, key: Str) -> TestClient {
  client.with_header("idempotency-key", key)
}

pub fn sign_up(name: Str) -> TestClient {
  as_user(name).with_login(anonymous().post("/join", "name={name}&password={name}+password", :form))
}

pub fn log_in(name: Str) -> TestClient {
  as_user(name)
    .with_login(anonymous().post("/login", "name={name}&password={name}+password", :form))
}

pub fn send_form(client: TestClient, method: Str, path: Str, parts: [multipart.Part]) -> Reply {
  form = multipart.encode(parts) catch _ { panic("a test's form is well formed") }
  client.with_header("content-type", form.content_type).call_with_bytes(method, path, form.body)
}

pub type Encoding = json | form | multipart

// Sends these fields in one of the ways that the accounts' routes read them.
pub fn send_fields(
  client: TestClient,
  method: Str,
  path: Str,
  encoding: Encoding,
  fields: [(Text, Text)],
) -> Reply {
  match encoding {
    :json => {
      members_json = fields.map(((name, value)) => "{json.quote(name)}:{json.quote(value)}")
      client.call(method, path, "\{{members_json.join(",")}}")
    }
    :form => {
      pairs = fields.map(((name, value)) => "{name}={value.percent_encode()}")
      client.call(method, path, pairs.join("&"), :form)
    }
    :multipart => {
      var parts = List<multipart.Part>()
      for (name, value) in fields { parts.push(:field(name, value)) }
      send_form(client, method, path, parts)
    }
  }
}

pub fn post_form(client: TestClient, parts: [multipart.Part]) -> Reply {
  send_form(client, "POST", "/batches", parts)
}

const any_name: Str = "message.txt"

pub fn label(name: Str) -> multipart.Part { :field("label", name) }

pub fn file(content: [u8], name: Str = any_name) -> multipart.Part {
  :file("file", name, "text/plain", content)
}

// Uploads one batch. Each file is a name, a label and a text. Each form gets a boundary of its own.
pub fn upload_named(client: TestClient, files: [(Str, Str, Str)]) -> Reply {
  var parts = List<multipart.Part>()
  for (name, category, text) in files { parts.extend([label(category), file(text, name)]) }
  post_form(client, parts)
}

// For files whose names don't matter. Each is a label and a text.
pub fn upload(client: TestClient, files: [(Str, Str)]) -> Reply {
  upload_named(client, files.map(((category, text)) => (any_name, category, text)))
}

// A model of all of the team's batches then fails.
pub fn upload_too_many_labels(client: TestClient) {
  names = List.filled_by(501, i => "label {i}")
  for part in names.chunks(500) { _ = upload(client, part.map(name => (name[..], "word"[..]))) }
}

pub fn batch_count(client: TestClient) -> Int { client.get("/batches").int_at("batches.size") }

pub fn batch_ids(client: TestClient) -> List<Text> {
  listed = client.get("/batches")
  List.filled_by(listed.int_at("batches.size"), at => listed.text_at("batches.{at}.id"))
}

pub fn labels_in(shown: Reply) -> List<Text> {
  List.filled_by(shown.int_at("files.size"), at => shown.text_at("files.{at}.label"))
}

pub fn labels_of(client: TestClient, batch: Str) -> List<Text> {
  labels_in(client.get("/batches/{batch}"))
}

pub fn correct(client: TestClient, batch: Str, number: Int, category: Str) -> Reply {
  client.patch("/batches/{batch}/files/{number}", json.object().put("label", category).finish())
}

pub fn naming(batches: [Text]) -> Text { json.object().put("batches", batches).finish() }

pub fn start_training(client: TestClient, body: Str = "\{}") -> Text {
  reply = client.post("/models", body)
  expect reply.status() == 202 and reply.text_at("status") == "pending"
  reply.text_at("id")
}

pub fn when_finished(client: TestClient, id: Str) -> Reply {
  expect becomes_true(15m, () => client.get("/models/{id}").text_at("status") != "pending")
  client.get("/models/{id}")
}

pub fn train(client: TestClient, body: Str = "\{}") -> Reply {
  when_finished(client, start_training(client, body))
}

// Trains a model on just this batch, and returns its id.
pub fn model_of(client: TestClient, batch: Text) -> Text {
  train(client, naming([batch])).text_at("id")
}

pub fn model_count(client: TestClient) -> Int { client.get("/models").int_at("models.size") }

// Queues enough trainings, on a slow disk, that the team's next job waits for a while.
pub fn make_backlog(client: TestClient) {
  set_disk_fault(:slow(1s))
  _ = tasks.map_index(20, _ => start_training(client))
}

pub fn classify(client: TestClient, id: Str, text: Str) -> Reply {
  client.post("/models/{id}/classify", json.object().put("text", text).finish())
}

pub fn start_report(client: TestClient, id: Str) {
  reply = client.post("/models/{id}/report", "")
  expect reply.status() == 202 and reply.body == `{"status":"pending"}`
}

pub fn when_reported(client: TestClient, id: Str) -> Reply {
  path = "/models/{id}/report"
  expect becomes_true(15m, () => client.get(path).text_at("status") != "pending")
  client.get(path)
}

pub fn report_on(client: TestClient, id: Str) -> Reply {
  start_report(client, id)
  when_reported(client, id)
}

// Returns a downloaded table's rows, without its heading or its quotes.
pub fn rows_below(heading: Str, reply: Reply) -> List<Text> {
  expect reply.header("content-type") == "text/csv; charset=utf-8"
  table = reply.body.replace(`"`, "")
  expect table.starts_with("\u{feff}{heading}\r\n")
  table.trim().lines()[1..].map(line => copy line)
}

pub fn mistakes_of(client: TestClient, id: Str) -> List<Text> {
  rows_below("batch,file,name,label,chosen,lead", client.get("/models/{id}/mistakes.csv"))
}
