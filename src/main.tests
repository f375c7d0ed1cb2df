// These tests run the real server on a simulated network, disk and clock.
import json
import tasks
import server/access_test { Customer }
import server/request_search
import server/scenarios {
  Reply, TestClient, anonymous, as_user, checkpoint, count_writes_containing, day, kill, move_clock,
  power_loss, send_sigterm, start, stored_rows, wait,
}
import server/two_worlds
import ./scenes/samples {
  examples, fingerprint_of_seven, fingerprint_with_six_as_bug, model_of_seven, report_of_seven,
  upload_seven,
}
import ./scenes/steps {
  Encoding, classify, correct, is_refusal, labels_in, labels_of, log_in, make_backlog, mistakes_of,
  model_count, naming, report_on, send_fields, sign_up, start_report, start_training, train, upload,
  upload_named, upload_too_many_labels, when_finished, when_reported, with_key,
}

pub fn with_server(scenario: fn()) { scenarios.run(main, scenario) }

test "a corrected label is shown, trained on and reported on" with scenarios {
  with_server(() => {
    ann = sign_up("ann")
    batch = upload_seven(ann)
    (before, listed) = (ann.get("/batches/{batch}").body, ann.get("/batches").body)
    reply = correct(ann, batch, 6, "bug")
    expect reply.status() == 200
    expect reply.body
      == `{"name":"6.txt","label":"bug","bytes":9,`
        + `"sha256":"15ab08bf1d74b48524049a2361fee70c55df9cad65fb80e8460deecaeb6d13ae"}`

    expect ann.get("/batches/{batch}").body
      == before.replace(`"6.txt","label":"billing"`, `"6.txt","label":"bug"`)

    expect ann.get("/batches").body == listed and model_count(ann) == 0

    shown = train(ann)
    expect shown.json_at("labels")
      == `[{"label":"billing","files":2,"tokens":6},`
        + `{"label":"bug","files":4,"tokens":10},{"label":"spam","files":1,"tokens":2}]`

    expect shown.text_at("fingerprint") == fingerprint_with_six_as_bug
    expect report_on(ann, shown.text_at("id")).int_at("right") == 6
    expect mistakes_of(ann, shown.text_at("id")) == ["{batch},7,7.txt,spam,bug,0.693147180560"]
  })
}

test "a file can be given a label that no other has" with scenarios {
  with_server(() => {
    ann = sign_up("ann")
    expect correct(ann, upload_seven(ann), 7, "junk").status() == 200
    shown = train(ann)
    expect List.filled_by(shown.int_at("labels.size"), at => shown.text_at("labels.{at}.label"))
      == ["billing", "bug", "junk"]

    expect classify(ann, shown.text_at("id"), "win cash").text_at("label") == "junk"
    expect shown.text_at("fingerprint")
      == "02e37bda3f3bd2f6cdee2850a102b3cd5539fe592fc5531f5fb6997c6d280f5d"
  })
}

test "a file can be corrected again and again, and its own label changes nothing" with scenarios {
  with_server(() => {
    ann = sign_up("ann")
    batch = upload_seven(ann)
    for category in ["billing", "bug", "bug", "Bug", "billing"] {
      (was, rows) = (labels_of(ann, batch)[5], stored_rows("corrections"))
      reply = correct(ann, batch, 6, category)
      expect reply.status() == 200 and reply.text_at("label") == category
      expect labels_of(ann, batch)[5] == category
      expect (stored_rows("corrections") == rows) == (was == category)
    }

    expect train(ann).text_at("fingerprint") == fingerprint_of_seven
  })
}

test "a correction's label has to be one that an upload would accept" with scenarios {
  with_server(() => {
    ann = sign_up("ann")
    batch = upload_seven(ann)
    before = ann.get("/batches/{batch}").body
    long = "a".repeat(101)
    refused: List<Str> = ["", "bug ", long, "bug\u{200b}", "e\u{301}", "a\u{0}b"]
    for category in refused {
      expect is_refusal(correct(ann, batch, 6, category), 400, "bad_label")
    }

    for body in [`{}`, `{"label": 7}`, `{"label": null}`, ""] {
      expect ann.patch("/batches/{batch}/files/6", body).status() == 400
    }

    expect ann.get("/batches/{batch}").body == before
    expect correct(ann, batch, 6, long[..100]).status() == 200
  })
}

test "a file that's missing or another team's can't be corrected" with scenarios {
  with_server(() => {
    (ann, bob) = (sign_up("ann"), sign_up("bob"))
    batch = upload_seven(ann)
    before = ann.get("/batches/{batch}").body
    for number in [0, 8, -1, Int.min_value(), Int.max_value()] {
      expect correct(ann, batch, number, "bug").status() == 404
    }

    expect ann.patch("/batches/{batch}/files/six", `{"label": "bug"}`).status() == 404
    refusal = correct(bob, batch, 6, "bug")
    expect refusal.status() == 404 and refusal.body == correct(bob, "0".repeat(32), 6, "bug").body
    expect correct(anonymous(), batch, 6, "bug").status() == 401
    expect ann.get("/batches/{batch}").body == before and stored_rows("corrections").is_empty()
  })
}

test "a correction leaves alone a file with the same name and text" with scenarios {
  with_server(() => {
    ann = sign_up("ann")
    twins = List.filled(2, ("a.txt"[..], "bug"[..], "free cash"[..]))
    (batch, other) =
      (upload_named(ann, twins).text_at("id"), upload_named(ann, twins).text_at("id"))
    expect correct(ann, batch, 2, "spam").status() == 200
    expect labels_of(ann, batch) == ["bug", "spam"] and labels_of(ann, other) == ["bug", "bug"]
  })
}

fn all_shown_of(client: TestClient, id: Str) -> List<Text> {
  paths = ["", "/export", "/top-tokens.csv", "/report", "/mistakes.csv"]
  paths.map(path => client.get("/models/{id}{path}").body)
}

test "a correction leaves earlier models and their reports as they were" with scenarios {
  with_server(() => {
    ann = sign_up("ann")
    batch = upload_seven(ann)
    (reported, unreported) = (train(ann).text_at("id"), train(ann).text_at("id"))
    _ = report_on(ann, reported)
    before = all_shown_of(ann, reported)

    _ = correct(ann, batch, 6, "bug")
    between = train(ann).text_at("id")
    for number in 1..=7 { expect correct(ann, batch, number, "junk").status() == 200 }
    expect all_shown_of(ann, reported) == before
    expect report_on(ann, unreported).body == report_of_seven
    expect mistakes_of(ann, unreported) == mistakes_of(ann, reported)
    expect report_on(ann, between).int_at("right") == 6
    expect mistakes_of(ann, between) == ["{batch},7,7.txt,spam,bug,0.693147180560"]
  })
}

test "a pending model or report keeps the labels that it was asked for with" with scenarios {
  with_server(() => {
    ann = sign_up("ann")
    batch = upload_seven(ann)
    trained = train(ann).text_at("id")
    make_backlog(ann)
    start_report(ann, trained)
    earlier = start_training(ann)
    _ = correct(ann, batch, 6, "bug")
    later = start_training(ann)
    _ = correct(ann, batch, 6, "junk")
    expect ann.get("/models/{trained}/report").text_at("status") == "pending"

    expect when_reported(ann, trained).body == report_of_seven
    expect when_finished(ann, earlier).text_at("fingerprint") == fingerprint_of_seven
    expect when_finished(ann, later).text_at("fingerprint") == fingerprint_with_six_as_bug
  })
}

test "a correction outlasts a kill, even if the clock then goes back" with scenarios {
  with_server(() => {
    ann = sign_up("ann")
    batch = upload_seven(ann)
    expect correct(ann, batch, 6, "bug").status() == 200
    if each(false, true) { power_loss() } else { kill() }
    move_clock(each(0s, 0s - 1h))
    start([])
    expect labels_of(ann, batch)[5] == "bug"
    shown = train(ann)
    expect shown.text_at("fingerprint") == fingerprint_with_six_as_bug

    move_clock(0s - 1h)
    expect correct(ann, batch, 6, "billing").status() == 200
    expect report_on(ann, shown.text_at("id")).int_at("right") == 6
    expect train(ann).text_at("fingerprint") == fingerprint_of_seven
  })
}

test "whatever fails, a correction that got 200 is kept" with scenarios {
  with_server(() => {
    ann = sign_up("ann")
    batch = upload_seven(ann)
    before = labels_of(ann, batch)

    // One of the two for file 6 finds that the other has already given it that label.
    numbers = [6, 6, 7]
    replies = simulate(() => tasks.map(numbers, number => correct(ann, batch, number, "bug")))
    after = labels_of(ann, batch)
    expect after[..5] == before[..5]
    for at, number in numbers {
      expect after[number - 1] == "bug"
        or (replies[at].end is not :status(200) and after[number - 1] == before[number - 1])
    }
  })
}

test "of corrections and a training at once, none is lost or half seen" with scenarios {
  with_server(() => {
    ann = sign_up("ann")
    batch = upload_seven(ann)
    _ = correct(ann, batch, 7, "junk")
    (id, _, _) = simulate(
      only: [],
      () => tasks.all(
        () => start_training(ann),
        () => correct(ann, batch, 6, "bug"),
        () => correct(ann, batch, 7, "spam"),
      ),
    )

    expect labels_of(ann, batch)[5..] == ["bug", "spam"]
    expect train(ann).text_at("fingerprint") == fingerprint_with_six_as_bug

    // Whichever labels the first model has, its report judges those.
    (shown, judged) = (when_finished(ann, id), report_on(ann, id))
    for at in 0..3 {
      for field in ["label", "files"] {
        expect judged.json_at("labels.{at}.{field}") == shown.json_at("labels.{at}.{field}")
      }
    }
  })
}

test "corrections go with their batch or their team" with scenarios {
  with_server(() => {
    ann = sign_up("ann")
    ids = List.filled_by(12, _ => upload_seven(ann))
    for id in ids { _ = correct(ann, id, 6, "bug") }
    (corrected, deleted) = simulate(
      only: [],
      () => tasks.all(() => correct(ann, ids[0], 7, "junk"), () => ann.delete("/batches/{ids[0]}")),
    )

    expect (corrected.status(), deleted.status()) is (200, 204) | (404, 204)
    expect stored_rows("corrections").size == 11

    _ = train(ann)
    since = checkpoint()
    expect ann.delete("/me").status() == 204
    wait(1m)
    expect ["corrections", "batches"].all(table => stored_rows(table).is_empty())
    expect not since.was_logged("error")
  })
}

fn show_for(client: TestClient, batch: Str, model: Str) -> Reply {
  client.get("/batches/{batch}?model={model}")
}

// Trains a model with file 6 under each of three labels, and then gives it a fourth.
fn train_between_corrections(client: TestClient, batch: Str) -> List<Text> {
  ["bug", "spam", "junk"].map(next => {
    id = train(client).text_at("id")
    expect correct(client, batch, 6, next).status() == 200
    id
  })
}

test "a batch is shown with the labels that a model was asked for with" with scenarios {
  with_server(() => {
    ann = sign_up("ann")
    batch = upload_seven(ann)
    ids = train_between_corrections(ann, batch)
    if each(false, true) {
      kill()
      start([])
    }

    latest = ann.get("/batches/{batch}")
    expect labels_in(latest)[5] == "junk"
    for at, category in ["billing", "bug", "spam"] {
      expect show_for(ann, batch, ids[at]).body == latest.body.replace("junk", category)
    }

    expect ids.map(id => ann.get("/models/{id}").text_at("fingerprint")) == [
      fingerprint_of_seven,
      fingerprint_with_six_as_bug,
      "314acde77db32151fb241583153359bc67c5c5ad2186567f62e22b0cff1ec451",
    ]
  })
}

test "a batch isn't shown for a model that's missing, another team's or doesn't use it"
    with scenarios {
  with_server(() => {
    (ann, bob) = (sign_up("ann"), sign_up("bob"))
    batch = upload_seven(ann)
    ids = train_between_corrections(ann, batch)
    expect ann.delete("/models/{ids[1]}").status() == 204
    refusal = show_for(ann, batch, ids[1])
    expect refusal.status() == 404

    // An empty id is what a script sends if it has lost the model's.
    for id in [model_of_seven(ann), model_of_seven(bob), ""] {
      reply = show_for(ann, batch, id)
      expect reply.status() == 404 and reply.body == refusal.body
    }

    expect labels_in(show_for(ann, batch, ids[0]))[5] == "billing"
    expect labels_in(show_for(ann, batch, ids[2]))[5] == "spam"
    expect show_for(bob, batch, ids[0]).status() == 404
  })
}

test "a batch is shown for a model that's pending or has failed" with scenarios {
  with_server(() => {
    ann = sign_up("ann")
    batch = upload_seven(ann)
    upload_too_many_labels(ann)
    failed = train(ann).text_at("id")
    _ = correct(ann, batch, 6, "bug")
    make_backlog(ann)
    pending = start_training(ann, naming([batch]))
    _ = correct(ann, batch, 6, "junk")

    for (id, status, category) in [(failed, "failed", "billing"), (pending, "pending", "bug")] {
      expect labels_in(show_for(ann, batch, id))[5] == category
      expect ann.get("/models/{id}").text_at("status") == status
    }
  })
}

type Position = Int where 0 <= it <= 1
type Category = bug | spam | junk
type Revision = correct(Position, Position, Category) | train | delete_model(Position) | restart
type Revisions = List<Revision> where it.size <= 12

test "the labels that are shown for a model recount to its fingerprint" (revisions: Revisions)
    with scenarios {
  with_server(() => {
    (ann, auditor) = (sign_up("ann"), sign_up("auditor"))
    parts = examples.chunks(2).list()
    ids = parts.map(part => upload(ann, part).text_at("id"))
    var trained = [start_training(ann)] + List<Text>()
    for revision in revisions {
      match revision {
        :correct(batch, at, category) => _ = correct(ann, ids[batch], at + 1, category.name)
        :train => trained.push(start_training(ann))
        :delete_model(at) => if at < trained.size { _ = ann.delete("/models/{trained.remove(at)}") }
        :restart => start([])
      }
    }

    for id in trained {
      copies = List.filled_by(parts.size, batch => {
        shown = labels_in(show_for(ann, ids[batch], id))
        upload(auditor, List.filled_by(2, at => (shown[at][..], parts[batch][at].1))).text_at("id")
      })

      expect train(auditor, naming(copies)).text_at("fingerprint")
        == when_finished(ann, id).text_at("fingerprint")
    }
  })
}

// The next two tests find each route by themselves. If one of them can't make a request work, send
// that route one here.
fn set_up_customer(name: Str) -> Customer {
  (owner, spare) = (sign_up(name), log_in(name))
  _ = upload(with_key(owner, "first"), [("{name} bug", "{name} crashed")])
  _ = correct(
    owner,
    upload(owner, [("{name} praise", "{name} paid")]).text_at("id"),
    1,
    "{name} billing",
  )
  _ = report_on(owner, train(owner).text_at("id"))
  _ = upload(owner, [("{name} spam", "{name} won")])  // No model uses this, so it can be deleted.
  Customer { people: [owner], leavers: [(spare, spare.new_request("POST", "/logout", ""))] }
}

test "each route keeps teams apart" with scenarios {
  set_time_limit(5m)
  access_test.run(with_server, set_up_customer)
}

test "no sequence of requests breaks a rule" (seed: request_search.Seed) with scenarios {
  request_search.run(with_server, seed, set_up_customer)
}

test "nobody else can tell what Ann has uploaded, corrected, trained or had reported on"
    with scenarios {
  two_worlds.run(with_server, worlds => {
    (ann, bo) = (set_up_customer("ann").people[0], set_up_customer("bo").people[0])
    _ = worlds.secretly(owner: ann, outsiders: [bo, anonymous()], () => {
      batch = upload(with_key(ann, "second"), [("billing", "refund")]).text_at("id")
      _ = correct(ann, batch, 1, "refunds")
      report_on(ann, train(ann).text_at("id"))
    })
  })
}

test "a token lasts 30 days, however often it's used" with scenarios {
  with_server(() => {
    ann = sign_up("ann")
    for _ in 0..30 {
      move_clock(day - 1m)
      expect ann.get("/batches").status() == 200
    }

    move_clock(31m)
    expect ann.get("/batches").status() == 401
  })
}

test "a 21st login ends the least recently used one" with scenarios {
  with_server(() => {
    (busy, idle) = (sign_up("ann"), log_in("ann"))
    others = List.filled_by(18, _ => log_in("ann"))
    wait(1h)
    for session in others + [busy] { _ = session.get("/batches") }
    _ = log_in("ann")
    expect idle.get("/batches").status() == 401
    for session in others + [busy] { expect session.get("/batches").status() == 200 }
  })
}

const right_code = "correct-horse-battery"

fn with_join_code(scenario: fn()) {
  scenarios.run(main, settings: ["JOIN_CODE={right_code}"], scenario)
}

fn join(name: Str, code: Str?) -> Reply {
  var body = json.object().put("name", name).put("password", "{name} password")
  if code is some(sent) { body = body.put("code", sent) }
  anonymous().post("/join", body.finish())
}

test "while a join code is set, a team needs it to sign up" with scenarios {
  with_join_code(() => {
    wrong: List<Str?> = [none, "correct-horse-batter", "Correct-horse-battery"]
    for code in wrong { expect is_refusal(join("ann", code), 403, "bad_code") }
    expect anonymous().post("/login", "name=ann&password=ann+password", :form).status() == 401

    joined = join("ann", right_code)
    expect joined.status() == 200 and not joined.text_at("token").is_empty()
    expect is_refusal(join("ann", "Correct-horse-battery"), 403, "bad_code")
    expect is_refusal(join("ann", right_code), 409, "taken")
  })
}

test "teams log in as before when the join code is set, changed or unset" with scenarios {
  with_server(() => {
    expect join("bob", none).status() == 200
    expect join("cy", "a code that nobody asked for").status() == 200

    start(["JOIN_CODE={right_code}"])
    batch = upload(as_user("ann").with_login(join("ann", right_code)), examples).text_at("id")

    start(["JOIN_CODE=éééééééé"])  // That's 16 bytes.
    expect log_in("ann").get("/batches").text_at("batches.0.id") == batch
    expect log_in("bob").get("/batches").status() == 200
    expect is_refusal(join("di", right_code), 403, "bad_code")
    expect join("di", "éééééééé").status() == 200

    start(["JOIN_CODE="])  // In a scene, that unsets it.
    expect join("ed", none).status() == 200
  })
}

fn send_join(encoding: Encoding, fields: [(Text, Text)]) -> Reply {
  send_fields(anonymous(), "POST", "/join", encoding, fields)
}

test "without the exact join code, nothing is created and the answer is always the same" (
  guess: Text,
) with scenarios {
  with_join_code(() => {
    since = checkpoint()
    expect join("ann", right_code).status() == 200
    (rows, refusal) = (stored_rows().size, join("bo", none))
    near_misses = ["", " ", "\n", "\u{0}", "\u{200b}", "{guess}!"].flat_map(extra => [
      "{extra}{right_code[1..]}",
      "{extra}{right_code}",
      "{right_code}{extra}",
    ])

    // The name may be free, taken or invalid, and the password good, too short or missing.
    logins: List<List<(Text, Text)>> = [
      [("name", "bo"), ("password", "bo password")],
      [("name", "ann"), ("password", "ann password")],
      [("name", " "), ("password", "x")],
      [("note", guess)],
    ]

    for encoding in Encoding.all {
      for login in logins {
        expect send_join(encoding, login).body == refusal.body
        expect send_join(encoding, login + [("code", guess)]).body == refusal.body
      }

      for code in near_misses.filter(it => it != right_code) {
        expect send_join(encoding, logins[0] + [("code", code)]).body == refusal.body
      }
    }

    for body in ["", guess, `{"code":`, `{"code":null}`, `{"code":7}`, `{"code":true}`] {
      expect anonymous().post("/join", body).body == refusal.body
    }

    expect is_refusal(refusal, 403, "bad_code") and not refusal.contains(right_code)
    expect stored_rows().size == rows
    for encoding in Encoding.all {
      login: List<(Text, Text)> = [("name", encoding.name), ("password", "a long password")]
      joined = send_join(encoding, login + [("code", right_code)])
      expect joined.status() == 200 and not joined.contains(right_code)
    }

    send_sigterm()
    expect since.places_reached(right_code).is_empty() and count_writes_containing(right_code) == 0
  })
}

test "of callers who sign up at once, only one with the join code gets the name" with scenarios {
  with_join_code(() => {
    codes: List<Str?> = [none, right_code, "a guess", right_code]
    statuses = simulate(only: [], () => tasks.map(codes, code => join("ann", code).status()))
    expect statuses is [403, 200, 403, 409] | [403, 409, 403, 200]
  })
}
