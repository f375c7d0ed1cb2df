// Training, listing and deleting models.
import tasks
import server/scenarios { send_sigterm, set_disk_fault, start, stored_rows, wait }
import ../main { with_server }
import ./samples { examples, upload_seven }
import ./steps {
  classify, is_refusal, model_count, naming, sign_up, start_training, train, upload,
  upload_too_many_labels, when_finished, with_key,
}

test "the same files give the same model, in any order, batches or team" with scenarios {
  with_server(() => {
    (ann, bo) = (sign_up("ann"), sign_up("bo"))
    _ = upload(ann, examples)
    for example in examples.reversed() { _ = upload(bo, [example]) }
    first = train(ann)
    expect first.text_at("status") == "ready" and first.int_at("vocabulary_size") == 10
    expect first.json_at("labels.1") == `{"label":"bug","files":2,"tokens":6}`
    expect train(bo).text_at("fingerprint") == first.text_at("fingerprint")

    _ = upload(ann, [("bug", "crashes")])
    expect train(ann).text_at("fingerprint") != first.text_at("fingerprint")
    batch = first.text_at("batches.0")
    expect train(ann, naming([batch, batch])).text_at("fingerprint") == first.text_at("fingerprint")
  })
}

test "training needs batches, which have to be the team's own" with scenarios {
  with_server(() => {
    (ann, bo) = (sign_up("ann"), sign_up("bo"))
    batch = upload(ann, examples).text_at("id")
    expect bo.post("/models", `{}`).status() == 422
    expect ann.post("/models", naming([])).status() == 422
    expect bo.post("/models", naming([batch])).status() == 404
  })
}

test "a model that can't be trained says why" with scenarios {
  with_server(() => {
    ann = sign_up("ann")
    upload_too_many_labels(ann)
    shown = train(ann)
    expect shown.text_at("status") == "failed" and shown.text_at("failure") == "too_many_labels"
    refusal = classify(ann, shown.text_at("id"), "word")
    expect is_refusal(refusal, 409, "training_failed")
  })
}

test "a batch that's deleted as training starts is either used or gone" with scenarios {
  with_server(() => {
    ann = sign_up("ann")
    batch = upload(ann, examples).text_at("id")
    (started, deleted) = simulate(
      only: [],
      () => tasks.all(
        () => ann.post("/models", naming([batch])),
        () => ann.delete("/batches/{batch}"),
      ),
    )

    expect (started.status(), deleted.status()) is (202, 409) | (404, 204)
    if started.status() == 202 {
      expect when_finished(ann, started.text_at("id")).text_at("status") == "ready"
    }
  })
}

test "whatever fails, an accepted training finishes once, with the same model" with scenarios {
  with_server(() => {
    ann = sign_up("ann")
    _ = upload(ann, examples)
    earlier = train(ann)
    script = with_key(ann, "nightly")
    first_try = simulate(() => {
      reply = script.post("/models", `{}`)
      wait(1s)
      reply
    })

    id = start_training(script)
    if first_try.end is :status(202) { expect first_try.text_at("id") == id }
    expect when_finished(ann, id).text_at("fingerprint") == earlier.text_at("fingerprint")
    expect ann.get("/models/{earlier.text_at("id")}").body == earlier.body
    expect model_count(ann) == 2
  })
}

test "whenever an orderly shutdown comes, an accepted training still finishes" with scenarios {
  with_server(() => {
    ann = sign_up("ann")
    _ = upload(ann, examples)
    expected = train(ann).text_at("fingerprint")
    ids = simulate(only: [], () => {
      started = tasks.map_index(3, _ => start_training(ann))
      send_sigterm()
      started
    })

    start([])
    for id in ids {
      expect when_finished(ann, id).text_at("fingerprint") == expected
    }
  })
}

test "however long the disk is out of use, an accepted training still gives a model"
    with scenarios {
  with_server(() => {
    ann = sign_up("ann")
    _ = upload(ann, examples)
    set_disk_fault(:slow(1s))
    ids = tasks.map_index(3, _ => start_training(ann))
    set_disk_fault(each(:full, :error))
    wait(3h)
    expect stored_rows("models").any(row => row.value.contains("pending"))
    set_disk_fault(:ok)
    for id in ids { expect when_finished(ann, id).text_at("status") == "ready" }
  })
}

test "models are listed 50 at a time, even if a page's last one is deleted" with scenarios {
  with_server(() => {
    ann = sign_up("ann")
    expect ann.get("/models").body == `{"models":[],"next":null}`
    expect ann.get("/batches").body == `{"batches":[],"next":null}`
    _ = upload_seven(ann)
    ids = List.filled_by(51, _ => train(ann).text_at("id"))
    page = ann.get("/models")
    expect page.int_at("models.size") == 50
    for at in 0..50 { expect page.text_at("models.{at}.id") == ids[50 - at] }

    expect ann.delete("/models/{ids[1]}").status() == 204
    rest = ann.get("/models?from={page.text_at("next")}")
    expect rest.int_at("models.size") == 1 and rest.text_at("models.0.id") == ids[0]
    expect rest.json_at("next") == "null"
    expect [200, 0, 201].map(limit => ann.get("/models?limit={limit}").status()) == [200, 400, 400]
  })
}

test "a batch can be deleted only once its models are" with scenarios {
  with_server(() => {
    ann = sign_up("ann")
    batch = upload(ann, examples).text_at("id")
    (older, newer) = (train(ann).text_at("id"), train(ann).text_at("id"))
    expect ann.get("/models").text_at("models.0.id") == newer
    for id in [older, newer] {
      expect ann.delete("/batches/{batch}").status() == 409
      expect ann.delete("/models/{id}").status() == 204
      expect ann.delete("/models/{id}").status() == 404
    }

    expect ann.delete("/batches/{batch}").status() == 204
  })
}

test "a model that's deleted while it's pending stays deleted, and holds up no other"
    with scenarios {
  with_server(() => {
    ann = sign_up("ann")
    _ = upload(ann, examples)
    simulate(only: [], () => {
      _ = tasks.map_index(3, _ => {
        expect ann.delete("/models/{start_training(ann)}").status() == 204
      })
    })

    expect train(ann).text_at("status") == "ready"
    expect model_count(ann) == 1
  })
}
