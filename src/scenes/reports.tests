// A model's report, and its table of mistakes.
import tasks
import server/scenarios {
  Reply, TestClient, checkpoint, kill, power_loss, set_disk_fault, start, stored_rows, wait,
}
import ../main { with_server }
import ./samples { model_of_seven, report_of_seven, seven_files, upload_seven }
import ./steps {
  classify, is_refusal, make_backlog, mistakes_of, model_of, naming, report_on, sign_up,
  start_report, start_training, train, upload, upload_named, upload_too_many_labels, when_reported,
}

test "a report says how well a model sorts, and leaves the model as it was" with scenarios {
  with_server(() => {
    ann = sign_up("ann")
    id = model_of_seven(ann)
    paths = ["", "/export", "/top-tokens.csv"].map(path => "/models/{id}{path}")
    (before, verdict) = (paths.map(path => ann.get(path).body), classify(ann, id, "win cash"))
    expect is_refusal(ann.get("/models/{id}/report"), 404, "no_report")
    expect report_on(ann, id).body == report_of_seven

    again = ann.post("/models/{id}/report", "")
    expect again.status() == 200 and again.body == `{"status":"ready"}`
    expect ann.get("/models/{id}/report").body == report_of_seven
    expect paths.map(path => ann.get(path).body) == before
    expect classify(ann, id, "win cash").body == verdict.body and verdict.text_at("label") == "spam"
  })
}

test "the same files give the same report, in any order or batches" with scenarios {
  with_server(() => {
    ann = sign_up("ann")
    for part in seven_files.reversed().chunks(3) { _ = upload_named(ann, part) }
    expect report_on(ann, train(ann).text_at("id")).body == report_of_seven
  })
}

test "a report on files that have one text fails, and can be asked for again" with scenarios {
  with_server(() => {
    ann = sign_up("ann")
    id = model_of(ann, upload(ann, [("bug", "a"), ("billing", "a")]).text_at("id"))
    for _ in 0..2 {
      expect report_on(ann, id).body == `{"status":"failed","failure":"too_few_texts"}`
      expect is_refusal(ann.get("/models/{id}/mistakes.csv"), 409, "report_failed")
    }

    expect classify(ann, id, "a").text_at("label") == "billing"
  })
}

test "a report may be just as large as the limit" with scenarios {
  set_time_limit(120s)
  with_server(() => {
    ann = sign_up("ann")
    names = List.filled_by(500, at => "l{at.zero_pad(3)}")
    var texts = names.map(name => "{name} ".repeat(998) + name)
    at_limit = upload(ann, List.filled_by(500, at => (names[at][..], texts[at][..])))
    shown = report_on(ann, model_of(ann, at_limit.text_at("id")))
    expect shown.int_at("files") == 500 and shown.int_at("right") == 0
    expect shown.int_at("labels.0.chosen") == 499 and shown.int_at("labels.1.chosen") == 1
    expect shown.int_at("confusions.size") == 100
    expect shown.json_at("confusions.0") == `{"label":"l000","chosen":"l001","files":1}`
    expect shown.json_at("confusions.99") == `{"label":"l099","chosen":"l000","files":1}`

    texts[7] += " l007"
    past_limit = upload(ann, List.filled_by(500, at => (names[at][..], texts[at][..])))
    id = model_of(ann, past_limit.text_at("id"))
    expect is_refusal(ann.post("/models/{id}/report", ""), 422, "too_large")
    expect is_refusal(ann.get("/models/{id}/report"), 404, "no_report")
  })
}

test "the mistakes download as CSV, with the greatest lead first" with scenarios {
  with_server(() => {
    ann = sign_up("ann")
    batch = upload_seven(ann)
    id = train(ann).text_at("id")
    expect is_refusal(ann.get("/models/{id}/mistakes.csv"), 404, "no_report")
    _ = report_on(ann, id)
    expect mistakes_of(ann, id) == [
      "{batch},6,6.txt,billing,bug,2.352363399536",
      "{batch},7,7.txt,spam,billing,0.000000000000",
    ]

    // These copies have names that a spreadsheet would run.
    names = seven_files.map(it => "={it.0}")
    copies = List.filled_by(7, at => (names[at][..], seven_files[at].1, seven_files[at].2))
    reversed = copies.reversed().chunks(3).map(part => upload_named(ann, part).text_at("id"))
    doubled = train(ann).text_at("id")
    shown = report_on(ann, doubled)
    expect shown.int_at("files") == 14 and shown.int_at("right") == 10
    expect mistakes_of(ann, doubled) == [
      "{batch},6,6.txt,billing,bug,3.009635178724",
      "{reversed[0]},2,'=6.txt,billing,bug,3.009635178724",
      "{batch},7,7.txt,spam,billing,0.000000000000",
      "{reversed[0]},1,'=7.txt,spam,billing,0.000000000000",
    ]
  })
}

test "a model with one label has no mistakes and no leads" with scenarios {
  with_server(() => {
    ann = sign_up("ann")
    id = model_of(ann, upload(ann, [("bug", "a"), ("bug", "b")]).text_at("id"))
    shown = report_on(ann, id)
    expect shown.int_at("right") == 2 and shown.json_at("confusions") == "[]"
    for at in 0..4 { expect shown.int_at("leads.{at}.files") == 0 }
    expect mistakes_of(ann, id).is_empty()
  })
}

test "the mistakes stop at 1,000, and ties go by batch and then number" with scenarios {
  with_server(() => {
    ann = sign_up("ann")
    texts = List.filled_by(600, at => "a{at + 1}") + List.filled_by(600, at => "b{at + 1}")
    ids = texts.chunks(400).map(part => {
      upload(ann, part.map(text => (text[..1], text[..]))).text_at("id")
    })

    id = train(ann, naming(ids.reversed())).text_at("id")
    expect report_on(ann, id).int_at("right") == 0
    rows = mistakes_of(ann, id)
    expect rows.size == 1_000
    for at, row in rows {
      expect row.starts_with("{ids.sorted()[at / 400]},{at % 400 + 1},")
      expect row.cut_last(',').1 == rows[0].cut_last(',').1
    }
  })
}

fn call_report_routes(client: TestClient, id: Str) -> List<Reply> {
  [
    client.post("/models/{id}/report", ""),
    client.get("/models/{id}/report"),
    client.get("/models/{id}/mistakes.csv"),
  ]
}

fn expect_refusals_as_for_classifying(client: TestClient, id: Str, status: Int) {
  refusal = classify(client, id, "crash")
  for reply in call_report_routes(client, id) {
    expect reply.status() == status and reply.body == refusal.body
  }
}

test "a model that's missing, another team's or failed has no report" with scenarios {
  with_server(() => {
    (ann, bob) = (sign_up("ann"), sign_up("bob"))
    id = model_of_seven(ann)
    expect_refusals_as_for_classifying(bob, id, 404)
    _ = report_on(ann, id)
    expect_refusals_as_for_classifying(bob, id, 404)
    expect call_report_routes(bob, id).map(reply => reply.body)
      == call_report_routes(bob, "0".repeat(32)).map(reply => reply.body)

    upload_too_many_labels(bob)
    expect_refusals_as_for_classifying(bob, train(bob).text_at("id"), 409)
  })
}

test "a pending model has no report, and a pending report has no mistakes" with scenarios {
  with_server(() => {
    ann = sign_up("ann")
    id = model_of_seven(ann)
    make_backlog(ann)
    expect_refusals_as_for_classifying(ann, start_training(ann), 409)

    start_report(ann, id)
    replies = call_report_routes(ann, id)
    expect replies[..2].all(reply => reply.status() == 200 and reply.body == `{"status":"pending"}`)
    expect is_refusal(replies[2], 409, "pending")
  })
}

test "a report that was accepted outlasts a kill, and then stays the same" with scenarios {
  with_server(() => {
    ann = sign_up("ann")
    id = model_of_seven(ann)
    make_backlog(ann)
    start_report(ann, id)
    kill()
    set_disk_fault(:ok)
    start([])
    expect when_reported(ann, id).body == report_of_seven

    rows = mistakes_of(ann, id)
    power_loss()
    start([])
    expect ann.get("/models/{id}/report").body == report_of_seven and mistakes_of(ann, id) == rows
  })
}

test "whatever fails, an accepted report is finished, and is the same" with scenarios {
  with_server(() => {
    ann = sign_up("ann")
    id = model_of_seven(ann)
    first_try = simulate(() => {
      reply = ann.post("/models/{id}/report", "")
      wait(1s)
      reply
    })

    if first_try.end is not :status(202) {
      expect ann.post("/models/{id}/report", "").status() is 200 | 202
    }

    expect when_reported(ann, id).body == report_of_seven
  })
}

test "of callers who ask for a report at once, just one starts it" with scenarios {
  with_server(() => {
    ann = sign_up("ann")
    id = model_of_seven(ann)
    rows_before = stored_rows().size
    statuses = simulate(only: [], () => {
      tasks.map_index(3, _ => ann.post("/models/{id}/report", "").status())
    })

    expect statuses.sorted() == [200, 200, 202]
    expect when_reported(ann, id).body == report_of_seven
    expect stored_rows().size == rows_before + 1
  })
}

test "a report goes with its model, at whatever stage it is" with scenarios {
  with_server(() => {
    ann = sign_up("ann")
    batch = upload_seven(ann)
    ids = List.filled_by(3, _ => train(ann).text_at("id"))
    since = checkpoint()
    _ = report_on(ann, ids[0])
    expect ann.delete("/models/{ids[0]}").status() == 204

    (started, deleted) = simulate(
      only: [],
      () => tasks.all(
        () => ann.post("/models/{ids[1]}/report", ""),
        () => ann.delete("/models/{ids[1]}"),
      ),
    )

    expect (started.status(), deleted.status()) is (202, 204) | (404, 204)
    set_disk_fault(:slow(1s))
    start_report(ann, ids[2])
    expect ann.delete("/models/{ids[2]}").status() == 204
    for id in ids { expect_refusals_as_for_classifying(ann, id, 404) }
    expect ann.delete("/batches/{batch}").status() == 204
    wait(1m)
    expect stored_rows("reports").is_empty() and not since.was_logged("error")
  })
}
