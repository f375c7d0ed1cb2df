// These tests run the real server on a simulated network, disk and clock.
import multipart
import tasks
import server/access_test { Customer }
import server/request_search
import server/scenarios { Reply, TestClient, anonymous, as_user, day, stored_rows, wait }
import server/two_worlds

fn with_server(scenario: fn()) { scenarios.run(main, scenario) }

fn sign_up(name: Str) -> TestClient {
  as_user(name).with_login(anonymous().post("/join", "name={name}&password={name}+password", :form))
}

fn log_in(name: Str) -> TestClient {
  as_user(name)
    .with_login(anonymous().post("/login", "name={name}&password={name}+password", :form))
}

fn post_form(client: TestClient, parts: [multipart.Part]) -> Reply {
  form = multipart.encode(parts) catch _ { panic("a test's form is well formed") }
  client.with_header("content-type", form.content_type)
    .call_with_bytes("POST", "/batches", form.body)
}

fn label(name: Str) -> multipart.Part { :field("label", name) }
fn file(content: [u8]) -> multipart.Part { :file("file", "message.txt", "text/plain", content) }

// Uploads one batch. Each file is a label and a text.
fn upload(client: TestClient, files: [(Str, Str)]) -> Reply {
  var parts = List<multipart.Part>()
  for (name, text) in files { parts.extend([label(name), file(text)]) }
  post_form(client, parts)
}

test "many labeled files are saved as one batch" with scenarios {
  with_server(() => {
    reply = upload(sign_up("ann"), [("bug", "It crashed"), ("spam", "Win"), ("bug", "")])
    expect reply.status() == 201
    expect reply.int_at("file_count") == 3 and reply.int_at("bytes") == 13
    expect stored_rows("batches").size == 1
  })
}

test "a batch with any fault in it is refused whole" with scenarios {
  with_server(() => {
    ann = sign_up("ann")
    long = "x".repeat(1_001)
    cases: List<(Str, List<multipart.Part>)> = [
      ("no_files", [label("bug")]),
      ("unpaired_labels", [label("bug"), file("a"), file("b")]),
      ("unpaired_labels", [label("bug"), file("a"), label("spam")]),
      ("bad_field", [label("bug"), file("a"), :field("file", "b")]),
      ("not_text", [label("bug"), file("a"), label("bug"), file([0xff])]),
      ("bad_name", [label("bug"), :file("file", long, "text/plain", "a")]),
      ("bad_label", [label(""), file("a")]),
      ("bad_label", [label("bug "), file("a")]),
      ("bad_label", [label("a\nb"), file("a")]),
      ("bad_label", [label(long[..101]), file("a")]),
    ]

    for (code, parts) in cases {
      reply = post_form(ann, parts)
      expect reply.status() == 400 and reply.contains(code)
    }

    expect upload(anonymous(), [("bug", "a")]).status() == 401
    expect stored_rows("batches").is_empty()
  })
}

test "batches are listed newest first, shown and deleted" with scenarios {
  with_server(() => {
    ann = sign_up("ann")
    older = upload(ann, [("bug", "abc"), ("spam", "")]).text_at("id")
    newer = upload(ann, [("bug", "x")]).text_at("id")
    first_page = ann.get("/batches?limit=1")
    expect first_page.text_at("batches.0.id") == newer
    expect ann.get("/batches?from={first_page.text_at("next")}").text_at("batches.0.id") == older

    shown = ann.get("/batches/{older}")
    expect shown.text_at("files.0.label") == "bug" and shown.text_at("files.1.label") == "spam"
    expect shown.text_at("files.0.sha256")
      == "ba7816bf8f01cfea414140de5dae2223b00361a396177a9cb410ff61f20015ad"

    statuses = simulate(only: [], () => {
      tasks.map_index(2, _ => ann.delete("/batches/{older}").status())
    })

    expect statuses.sorted() == [204, 404]
    expect ann.get("/batches/{older}").status() == 404
    expect ann.get("/batches").int_at("batches.size") == 1
  })
}

fn upload_once(client: TestClient, number: Int) -> Reply {
  upload(client.with_header("idempotency-key", "upload-{number}"), [("bug", "crash {number}")])
}

test "whatever fails, an accepted upload is kept and a retry doesn't save it twice" with scenarios {
  with_server(() => {
    ann = sign_up("ann")
    replies = simulate(() => tasks.map_index(2, i => upload_once(ann, i)))
    saved = ann.get("/batches")
    for reply in replies {
      if reply.end is :status(201) { expect saved.contains(reply.text_at("id")) }
    }

    // The library doesn't keep the response to a form, so a repeat is told that it's already done.
    retries = tasks.map_index(2, i => upload_once(ann, i))
    repeats = retries.count(reply => reply.status() == 409 and reply.contains("already_done"))
    expect repeats == saved.int_at("batches.size")
    expect retries.count(reply => reply.status() == 201) == 2 - repeats
    expect ann.get("/batches").int_at("batches.size") == 2
  })
}

// The next two tests find each route by themselves. If one of them can't make a request work, send
// that route one here.
fn set_up_customer(name: Str) -> Customer {
  (owner, spare) = (sign_up(name), log_in(name))
  _ = upload(owner, [("{name} bug", "{name} crashed")])
  Customer { people: [owner], leavers: [(spare, spare.new_request("POST", "/logout", ""))] }
}

test "each route keeps teams apart" with scenarios {
  set_time_limit(5m)
  access_test.run(with_server, set_up_customer)
}

test "no sequence of requests breaks a rule" (seed: request_search.Seed) with scenarios {
  request_search.run(with_server, seed, set_up_customer)
}

test "nobody else can tell what Ann has uploaded" with scenarios {
  two_worlds.run(with_server, worlds => {
    (ann, bo) = (set_up_customer("ann").people[0], set_up_customer("bo").people[0])
    _ = worlds.secretly(owner: ann, outsiders: [bo, anonymous()], () => upload(ann, [
      ("billing", "refund"),
    ]))
  })
}

test "an old session needs the password to delete the account" with scenarios {
  with_server(() => {
    ann = sign_up("ann")
    wait(day)
    expect ann.delete("/me").status() == 403
    expect ann.call("DELETE", "/me", `{"password":"ann password"}`).status() == 204
  })
}
