// Correcting a file's label.
import tasks
import server/scenarios {
  TestClient, anonymous, checkpoint, kill, move_clock, power_loss, start, stored_rows, wait,
}
import ../main { with_server }
import ./samples {
  fingerprint_of_seven, fingerprint_with_six_as_bug, report_of_seven, seven_files, upload_seven,
}
import ./steps {
  classify, correct, is_refusal, labels_of, make_backlog, mistakes_of, model_count, model_of,
  naming, report_on, sign_up, start_report, start_training, train, upload_named, when_finished,
  when_reported,
}

test "a corrected label is shown, trained on and reported on" with scenarios {
  with_server(() => {
    ann = sign_up("ann")
    batch = upload_seven(ann)
    (before, listed) = (ann.get("/batches/{batch}").body, ann.get("/batches").body)
    reply = correct(ann, batch, 6, "bug")
    expect reply.status() == 200
    expect reply.body
      == `{"name":"6.txt","label":"bug","bytes":9,`
        + `"sha256":"15ab08bf1d74b48524049a2361fee70c55df9cad65fb80e8460deecaeb6d13ae"}`

    expect ann.get("/batches/{batch}").body
      == before.replace(`"6.txt","label":"billing"`, `"6.txt","label":"bug"`)

    expect ann.get("/batches").body == listed and model_count(ann) == 0

    shown = train(ann)
    expect shown.json_at("labels")
      == `[{"label":"billing","files":2,"tokens":6},`
        + `{"label":"bug","files":4,"tokens":10},{"label":"spam","files":1,"tokens":2}]`

    expect shown.text_at("fingerprint") == fingerprint_with_six_as_bug
    expect report_on(ann, shown.text_at("id")).int_at("right") == 6
    expect mistakes_of(ann, shown.text_at("id")) == ["{batch},7,7.txt,spam,bug,0.693147180560"]
  })
}

test "a file can be given a label that no other has" with scenarios {
  with_server(() => {
    ann = sign_up("ann")
    expect correct(ann, upload_seven(ann), 7, "junk").status() == 200
    shown = train(ann)
    expect List.filled_by(shown.int_at("labels.size"), at => shown.text_at("labels.{at}.label"))
      == ["billing", "bug", "junk"]

    expect classify(ann, shown.text_at("id"), "win cash").text_at("label") == "junk"
    expect shown.text_at("fingerprint")
      == "02e37bda3f3bd2f6cdee2850a102b3cd5539fe592fc5531f5fb6997c6d280f5d"
  })
}

test "a file can be corrected again and again, and its own label changes nothing" with scenarios {
  with_server(() => {
    ann = sign_up("ann")
    batch = upload_seven(ann)
    for category in ["billing", "bug", "bug", "Bug", "billing"] {
      (was, rows) = (labels_of(ann, batch)[5], stored_rows("corrections"))
      reply = correct(ann, batch, 6, category)
      expect reply.status() == 200 and reply.text_at("label") == category
      expect labels_of(ann, batch)[5] == category
      expect (stored_rows("corrections") == rows) == (was == category)
    }

    expect train(ann).text_at("fingerprint") == fingerprint_of_seven
  })
}

test "a correction's label has to be one that an upload would accept" with scenarios {
  with_server(() => {
    ann = sign_up("ann")
    batch = upload_seven(ann)
    before = ann.get("/batches/{batch}").body
    long = "a".repeat(101)
    refused: List<Str> = ["", "bug ", long, "bug\u{200b}", "e\u{301}", "a\u{0}b"]
    for category in refused {
      expect is_refusal(correct(ann, batch, 6, category), 400, "bad_label")
    }

    for body in [`{}`, `{"label": 7}`, `{"label": null}`, ""] {
      expect ann.patch("/batches/{batch}/files/6", body).status() == 400
    }

    expect ann.get("/batches/{batch}").body == before
    expect correct(ann, batch, 6, long[..100]).status() == 200
  })
}

test "a file that's missing or another team's can't be corrected" with scenarios {
  with_server(() => {
    (ann, bob) = (sign_up("ann"), sign_up("bob"))
    batch = upload_seven(ann)
    before = ann.get("/batches/{batch}").body
    for number in [0, 8, -1, Int.min_value(), Int.max_value()] {
      expect correct(ann, batch, number, "bug").status() == 404
    }

    expect ann.patch("/batches/{batch}/files/six", `{"label": "bug"}`).status() == 404
    refusal = correct(bob, batch, 6, "bug")
    expect refusal.status() == 404 and refusal.body == correct(bob, "0".repeat(32), 6, "bug").body
    expect correct(anonymous(), batch, 6, "bug").status() == 401
    expect ann.get("/batches/{batch}").body == before and stored_rows("corrections").is_empty()
  })
}

test "a request that's only partly right is refused, and changes nothing" with scenarios {
  with_server(() => {
    ann = sign_up("ann")
    batch = upload_seven(ann)
    id = model_of(ann, batch)
    expect ann.get("/batches/{batch}?model={id}&model={id}").status() == 400
    renaming = ann.patch("/batches/{batch}/files/6", `{"label": "bug", "name": "x"}`)
    expect is_refusal(renaming, 400, "unknown_name")
    expect is_refusal(correct(ann, batch, 8, ""), 400, "bad_label")
    expect is_refusal(ann.post("/models", naming([batch, "nothing"])), 404, "unknown_batch")
    expect labels_of(ann, batch) == seven_files.map(it => copy it.1) and model_count(ann) == 1
  })
}

test "a correction leaves alone a file with the same name and text" with scenarios {
  with_server(() => {
    ann = sign_up("ann")
    twins = List.filled(2, ("a.txt"[..], "bug"[..], "free cash"[..]))
    (batch, other) =
      (upload_named(ann, twins).text_at("id"), upload_named(ann, twins).text_at("id"))
    expect correct(ann, batch, 2, "spam").status() == 200
    expect labels_of(ann, batch) == ["bug", "spam"] and labels_of(ann, other) == ["bug", "bug"]
  })
}

fn all_shown_of(client: TestClient, id: Str) -> List<Text> {
  paths = ["", "/export", "/top-tokens.csv", "/report", "/mistakes.csv"]
  paths.map(path => client.get("/models/{id}{path}").body)
}

test "a correction leaves earlier models and their reports as they were" with scenarios {
  with_server(() => {
    ann = sign_up("ann")
    batch = upload_seven(ann)
    (reported, unreported) = (train(ann).text_at("id"), train(ann).text_at("id"))
    _ = report_on(ann, reported)
    before = all_shown_of(ann, reported)

    _ = correct(ann, batch, 6, "bug")
    between = train(ann).text_at("id")
    for number in 1..=7 { expect correct(ann, batch, number, "junk").status() == 200 }
    expect all_shown_of(ann, reported) == before
    expect report_on(ann, unreported).body == report_of_seven
    expect mistakes_of(ann, unreported) == mistakes_of(ann, reported)
    expect report_on(ann, between).int_at("right") == 6
    expect mistakes_of(ann, between) == ["{batch},7,7.txt,spam,bug,0.693147180560"]
  })
}

test "a pending model or report keeps the labels that it was asked for with" with scenarios {
  with_server(() => {
    ann = sign_up("ann")
    batch = upload_seven(ann)
    trained = train(ann).text_at("id")
    make_backlog(ann)
    start_report(ann, trained)
    earlier = start_training(ann)
    _ = correct(ann, batch, 6, "bug")
    later = start_training(ann)
    _ = correct(ann, batch, 6, "junk")
    expect ann.get("/models/{trained}/report").text_at("status") == "pending"

    expect when_reported(ann, trained).body == report_of_seven
    expect when_finished(ann, earlier).text_at("fingerprint") == fingerprint_of_seven
    expect when_finished(ann, later).text_at("fingerprint") == fingerprint_with_six_as_bug
  })
}

test "a correction outlasts a kill, even if the clock then goes back" with scenarios {
  with_server(() => {
    ann = sign_up("ann")
    batch = upload_seven(ann)
    expect correct(ann, batch, 6, "bug").status() == 200
    if each(false, true) { power_loss() } else { kill() }
    move_clock(each(0s, 0s - 1h))
    start([])
    expect labels_of(ann, batch)[5] == "bug"
    shown = train(ann)
    expect shown.text_at("fingerprint") == fingerprint_with_six_as_bug

    move_clock(0s - 1h)
    expect correct(ann, batch, 6, "billing").status() == 200
    expect report_on(ann, shown.text_at("id")).int_at("right") == 6
    expect train(ann).text_at("fingerprint") == fingerprint_of_seven
  })
}

test "whatever fails, a correction that got 200 is kept" with scenarios {
  with_server(() => {
    ann = sign_up("ann")
    batch = upload_seven(ann)
    before = labels_of(ann, batch)

    // One of the two for file 6 finds that the other has already given it that label.
    numbers = [6, 6, 7]
    replies = simulate(() => tasks.map(numbers, number => correct(ann, batch, number, "bug")))
    after = labels_of(ann, batch)
    expect after[..5] == before[..5]
    for at, number in numbers {
      expect after[number - 1] == "bug"
        or (replies[at].end is not :status(200) and after[number - 1] == before[number - 1])
    }
  })
}

test "of corrections and a training at once, none is lost or half seen" with scenarios {
  with_server(() => {
    ann = sign_up("ann")
    batch = upload_seven(ann)
    _ = correct(ann, batch, 7, "junk")
    (id, _, _) = simulate(
      only: [],
      () => tasks.all(
        () => start_training(ann),
        () => correct(ann, batch, 6, "bug"),
        () => correct(ann, batch, 7, "spam"),
      ),
    )

    expect labels_of(ann, batch)[5..] == ["bug", "spam"]
    expect train(ann).text_at("fingerprint") == fingerprint_with_six_as_bug

    // Whichever labels the first model has, its report judges those.
    (shown, judged) = (when_finished(ann, id), report_on(ann, id))
    for at in 0..3 {
      for field in ["label", "files"] {
        expect judged.json_at("labels.{at}.{field}") == shown.json_at("labels.{at}.{field}")
      }
    }
  })
}

test "corrections go with their batch or their team" with scenarios {
  with_server(() => {
    ann = sign_up("ann")
    ids = List.filled_by(12, _ => upload_seven(ann))
    for id in ids { _ = correct(ann, id, 6, "bug") }
    (corrected, deleted) = simulate(
      only: [],
      () => tasks.all(() => correct(ann, ids[0], 7, "junk"), () => ann.delete("/batches/{ids[0]}")),
    )

    expect (corrected.status(), deleted.status()) is (200, 204) | (404, 204)
    expect stored_rows("corrections").size == 11

    _ = train(ann)
    since = checkpoint()
    expect ann.delete("/me").status() == 204
    wait(1m)
    expect ["corrections", "batches"].all(table => stored_rows(table).is_empty())
    expect not since.was_logged("error")
  })
}
