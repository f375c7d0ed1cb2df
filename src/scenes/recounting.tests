// Showing a batch with the labels that a model was asked for with, so that it can be recounted.
import server/scenarios { Reply, TestClient, kill, start }
import ../main { with_server }
import ./samples {
  examples, fingerprint_of_seven, fingerprint_with_six_as_bug, model_of_seven, upload_seven,
}
import ./steps {
  correct, labels_in, make_backlog, naming, sign_up, start_training, train, upload,
  upload_too_many_labels, when_finished,
}

fn show_for(client: TestClient, batch: Str, model: Str) -> Reply {
  client.get("/batches/{batch}?model={model}")
}

// Trains a model with file 6 under each of three labels, and then gives it a fourth.
fn train_between_corrections(client: TestClient, batch: Str) -> List<Text> {
  ["bug", "spam", "junk"].map(next => {
    id = train(client).text_at("id")
    expect correct(client, batch, 6, next).status() == 200
    id
  })
}

test "a batch is shown with the labels that a model was asked for with" with scenarios {
  with_server(() => {
    ann = sign_up("ann")
    batch = upload_seven(ann)
    ids = train_between_corrections(ann, batch)
    if each(false, true) {
      kill()
      start([])
    }

    latest = ann.get("/batches/{batch}")
    expect labels_in(latest)[5] == "junk"
    for at, category in ["billing", "bug", "spam"] {
      expect show_for(ann, batch, ids[at]).body == latest.body.replace("junk", category)
    }

    expect ids.map(id => ann.get("/models/{id}").text_at("fingerprint")) == [
      fingerprint_of_seven,
      fingerprint_with_six_as_bug,
      "314acde77db32151fb241583153359bc67c5c5ad2186567f62e22b0cff1ec451",
    ]
  })
}

test "a batch isn't shown for a model that's missing, another team's or doesn't use it"
    with scenarios {
  with_server(() => {
    (ann, bob) = (sign_up("ann"), sign_up("bob"))
    batch = upload_seven(ann)
    ids = train_between_corrections(ann, batch)
    expect ann.delete("/models/{ids[1]}").status() == 204
    refusal = show_for(ann, batch, ids[1])
    expect refusal.status() == 404

    // An empty id is what a script sends if it has lost the model's.
    for id in [model_of_seven(ann), model_of_seven(bob), ""] {
      reply = show_for(ann, batch, id)
      expect reply.status() == 404 and reply.body == refusal.body
    }

    expect labels_in(show_for(ann, batch, ids[0]))[5] == "billing"
    expect labels_in(show_for(ann, batch, ids[2]))[5] == "spam"
    expect show_for(bob, batch, ids[0]).status() == 404
  })
}

test "a batch is shown for a model that's pending or has failed" with scenarios {
  with_server(() => {
    ann = sign_up("ann")
    batch = upload_seven(ann)
    upload_too_many_labels(ann)
    failed = train(ann).text_at("id")
    _ = correct(ann, batch, 6, "bug")
    make_backlog(ann)
    pending = start_training(ann, naming([batch]))
    _ = correct(ann, batch, 6, "junk")

    for (id, status, category) in [(failed, "failed", "billing"), (pending, "pending", "bug")] {
      expect labels_in(show_for(ann, batch, id))[5] == category
      expect ann.get("/models/{id}").text_at("status") == status
    }
  })
}

type Position = Int where 0 <= it <= 1
type Category = bug | spam | junk
type Revision = correct(Position, Position, Category) | train | delete_model(Position) | restart
type Revisions = List<Revision> where it.size <= 12

test "the labels that are shown for a model recount to its fingerprint" (revisions: Revisions)
    with scenarios {
  with_server(() => {
    (ann, auditor) = (sign_up("ann"), sign_up("auditor"))
    parts = examples.chunks(2).list()
    ids = parts.map(part => upload(ann, part).text_at("id"))
    var trained = [start_training(ann)] + List<Text>()
    for revision in revisions {
      match revision {
        :correct(batch, at, category) => _ = correct(ann, ids[batch], at + 1, category.name)
        :train => trained.push(start_training(ann))
        :delete_model(at) => if at < trained.size { _ = ann.delete("/models/{trained.remove(at)}") }
        :restart => start([])
      }
    }

    for id in trained {
      copies = List.filled_by(parts.size, batch => {
        shown = labels_in(show_for(ann, ids[batch], id))
        upload(auditor, List.filled_by(2, at => (shown[at][..], parts[batch][at].1))).text_at("id")
      })

      expect train(auditor, naming(copies)).text_at("fingerprint")
        == when_finished(ann, id).text_at("fingerprint")
    }
  })
}
