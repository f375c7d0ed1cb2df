// Deleting a team: the password that it takes, and what goes with it.
import tasks
import server/scenarios { Reply, TestClient, checkpoint, day, set_disk_fault, stored_rows, wait }
import ../main { with_server }
import ./samples { examples, model_of_seven, upload_seven }
import ./steps {
  Encoding, batch_count, is_refusal, log_in, report_on, send_fields, send_form, sign_up,
  start_report, start_training, upload, with_key,
}

test "an old session needs the password to delete the account" with scenarios {
  with_server(() => {
    ann = sign_up("ann")
    wait(day)
    expect ann.delete("/me").status() == 403
    expect ann.call("DELETE", "/me", `{"password":"ann password"}`).status() == 204
  })
}

test "a wrong password deletes nothing, even just after a login" with scenarios {
  with_server(() => {
    (ann, bob) = (sign_up("ann"), sign_up("bob"))
    batch = upload_seven(ann)
    refusal = ann.call("DELETE", "/me", `{"password": "not the password"}`)
    expect is_refusal(refusal, 403, "bad_password")
    expect ann.get("/batches/{batch}").status() == 200
    expect ann.call("DELETE", "/me", `{"password": "ann password"}`).status() == 204
    expect bob.delete("/me").status() == 204
    for team in [ann, bob] { expect team.get("/batches").status() == 401 }
  })
}

type Farewell = no_password | right(Encoding) | wrong(Encoding, Text) | not_text(OtherValue)
type OtherValue = number | boolean | list | object

fn ask_to_leave(ann: TestClient, farewell: Farewell) -> Reply {
  match farewell {
    :no_password => ann.call("DELETE", "/me", each("", `{}`, `{"password": null}`))
    :right(encoding) => send_fields(ann, "DELETE", "/me", encoding, [("password", "ann password")])
    :wrong(encoding, guess) => send_fields(ann, "DELETE", "/me", encoding, [("password", guess)])
    :not_text(:number) => ann.call("DELETE", "/me", `{"password": 12345678}`, each(:json, :form))
    :not_text(:boolean) => ann.call("DELETE", "/me", `{"password": false}`)
    :not_text(:list) => ann.call("DELETE", "/me", `{"password": ["a guess"]}`)
    :not_text(:object) => ann.call("DELETE", "/me", `{"password": {}}`)
  }
}

test "a team is deleted only with its password, or with none just after a login" (
  farewell: Farewell,
  is_fresh: Bool,
) with scenarios {
  if farewell is :wrong(_, "ann password") { return }
  with_server(() => {
    ann = sign_up("ann")
    _ = upload(ann, examples)
    wait(if is_fresh { 590s } else { 610s })
    reply = ask_to_leave(ann, farewell)
    may_leave = farewell is :right(_) or (farewell is :no_password and is_fresh)
    expect if may_leave { reply.status() == 204 } else { is_refusal(reply, 403, "bad_password") }
    wait(1m)
    expect ann.get("/batches").status() == if may_leave { 401 } else { 200 }
    expect stored_rows("batches").is_empty() == may_leave
  })
}

test "a password in a body that can't be read deletes nothing" with scenarios {
  with_server(() => {
    ann = sign_up("ann")
    wait(each(0s, 610s))
    as_file = send_form(ann, "DELETE", "/me", [:file("password", "a.txt", "text/plain", "a guess")])
    expect is_refusal(as_file, 415, "bad_type")
    expect is_refusal(ann.call("DELETE", "/me", `{"password": "a guess"`), 400, "bad_request")
    expect ann.get("/batches").status() == 200
  })
}

test "a team that leaves while it's training leaves nothing behind" with scenarios {
  with_server(() => {
    ann = sign_up("ann")
    _ = upload(ann, examples)
    set_disk_fault(:slow(1s))
    _ = tasks.map_index(10, _ => start_training(ann))
    expect ann.delete("/me").status() == 204
    set_disk_fault(:ok)
    since = checkpoint()
    wait(1m)
    expect stored_rows("models").is_empty() and stored_rows("batches").is_empty()
    expect not since.was_logged("error")
  })
}

test "a team that leaves takes its reports with it, ready or pending" with scenarios {
  with_server(() => {
    ann = sign_up("ann")
    ids = List.filled_by(12, _ => model_of_seven(ann))
    _ = report_on(ann, ids[0])
    set_disk_fault(:slow(1s))
    _ = tasks.map(ids[1..], id => start_report(ann, id))
    expect ann.delete("/me").status() == 204
    set_disk_fault(:ok)
    since = checkpoint()
    wait(1m)
    expect ["reports", "models", "batches"].all(table => stored_rows(table).is_empty())
    expect not since.was_logged("error")
  })
}

// The store logs a change that's large enough to keep other writers waiting.
test "a large team that leaves holds up no other" with scenarios {
  set_time_limit(120s)
  with_server(() => {
    ann = sign_up("ann")
    for _ in 0..150 { _ = upload(ann, [("bug", "crash")]) }
    for _ in 0..100 { _ = start_training(ann) }
    since = checkpoint()
    expect ann.delete("/me").status() == 204
    wait(1m)
    expect stored_rows("models").is_empty() and stored_rows("batches").is_empty()
    expect not since.was_logged("other changes wait")
  })
}

test "a new team with a deleted one's name gets none of its logins, batches or keys"
    with scenarios {
  with_server(() => {
    ann = sign_up("ann")
    batch = upload(with_key(ann, "k1"), [("bug", "app crash")]).text_at("id")
    second = log_in("ann")
    expect second.post("/logout", "").status() == 204
    expect second.get("/batches").status() == 401 and ann.get("/batches").status() == 200

    expect ann.delete("/me").status() == 204
    newcomer = sign_up("ann")
    expect ann.get("/batches").status() == 401
    expect newcomer.get("/batches/{batch}").status() == 404
    expect upload(with_key(newcomer, "k1"), [("spam", "win cash")]).status() == 201
    expect batch_count(newcomer) == 1
  })
}
