// These tests run the real server on a simulated network, disk and clock.
import multipart
import server/access_test { Customer }
import server/request_search
import server/scenarios { Reply, TestClient, anonymous, as_user, day, stored_rows, wait }

fn with_server(scenario: fn()) { scenarios.run(main, scenario) }

fn sign_up(name: Str) -> TestClient {
  as_user(name).with_login(anonymous().post("/join", "name={name}&password={name}+password", :form))
}

fn log_in(name: Str) -> TestClient {
  as_user(name)
    .with_login(anonymous().post("/login", "name={name}&password={name}+password", :form))
}

fn post_form(client: TestClient, parts: [multipart.Part]) -> Reply {
  form = multipart.encode(parts) catch _ { panic("a test's form is well formed") }
  client.with_header("content-type", form.content_type)
    .call_with_bytes("POST", "/batches", form.body)
}

fn label(name: Str) -> multipart.Part { :field("label", name) }
fn file(content: [u8]) -> multipart.Part { :file("file", "message.txt", "text/plain", content) }

// Uploads one batch. Each file is a label and a text.
fn upload(client: TestClient, files: [(Str, Str)]) -> Reply {
  var parts = List<multipart.Part>()
  for (name, text) in files { parts.extend([label(name), file(text)]) }
  post_form(client, parts)
}

test "many labeled files are saved as one batch" with scenarios {
  with_server(() => {
    reply = upload(sign_up("ann"), [("bug", "It crashed"), ("spam", "Win"), ("bug", "")])
    expect reply.status() == 201
    expect reply.int_at("file_count") == 3 and reply.int_at("bytes") == 13
    expect stored_rows("batches").size == 1
  })
}

test "a batch with any fault in it is refused whole" with scenarios {
  with_server(() => {
    ann = sign_up("ann")
    long = "x".repeat(1_001)
    cases: List<(Str, List<multipart.Part>)> = [
      ("no_files", [label("bug")]),
      ("unpaired_labels", [label("bug"), file("a"), file("b")]),
      ("unpaired_labels", [label("bug"), file("a"), label("spam")]),
      ("bad_field", [label("bug"), file("a"), :field("file", "b")]),
      ("not_text", [label("bug"), file("a"), label("bug"), file([0xff])]),
      ("bad_name", [label("bug"), :file("file", long, "text/plain", "a")]),
      ("bad_label", [label(""), file("a")]),
      ("bad_label", [label("bug "), file("a")]),
      ("bad_label", [label("a\nb"), file("a")]),
      ("bad_label", [label(long[..101]), file("a")]),
    ]

    for (code, parts) in cases {
      reply = post_form(ann, parts)
      expect reply.status() == 400 and reply.contains(code)
    }

    expect upload(anonymous(), [("bug", "a")]).status() == 401
    expect stored_rows("batches").is_empty()
  })
}

// The next two tests find each route by themselves. If one of them can't make a request work, send
// that route one here.
fn set_up_customer(name: Str) -> Customer {
  (owner, spare) = (sign_up(name), log_in(name))
  _ = upload(owner, [("{name} bug", "{name} crashed")])
  Customer { people: [owner], leavers: [(spare, spare.new_request("POST", "/logout", ""))] }
}

test "each route keeps teams apart" with scenarios {
  set_time_limit(5m)
  access_test.run(with_server, set_up_customer)
}

test "no sequence of requests breaks a rule" (seed: request_search.Seed) with scenarios {
  request_search.run(with_server, seed, set_up_customer)
}

test "an old session needs the password to delete the account" with scenarios {
  with_server(() => {
    ann = sign_up("ann")
    wait(day)
    expect ann.delete("/me").status() == 403
    expect ann.call("DELETE", "/me", `{"password":"ann password"}`).status() == 204
  })
}
