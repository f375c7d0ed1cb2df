// The queue that trainings and reports share: taking turns, and its limit.
import tasks
import server/scenarios { TestClient, set_disk_fault, stored_rows, wait }
import ../main { with_server }
import ./samples { examples, model_of_seven }
import ./steps { is_refusal, report_on, sign_up, start_report, start_training, train, upload }

test "teams with backlogs don't hold up another's training" with scenarios {
  with_server(() => {
    teams = ["ann", "bo", "cy"].map(name => sign_up(name))
    for team in teams { _ = upload(team, examples) }

    // A slow disk makes each training take long enough for a backlog to form.
    set_disk_fault(:slow(1s))
    _ = tasks.map_index(40, i => start_training(teams[i % 2]))
    _ = train(teams[2])
    expect stored_rows("models").count(row => row.value.contains("pending")) >= 30
  })
}

test "a team's backlog of reports doesn't hold up another's report or training" with scenarios {
  with_server(() => {
    (ann, bo) = (sign_up("ann"), sign_up("bo"))
    (ids, own) = (List.filled_by(30, _ => model_of_seven(ann)), model_of_seven(bo))
    set_disk_fault(:slow(1s))
    _ = tasks.map(ids, id => start_report(ann, id))
    _ = tasks.all(() => report_on(bo, own), () => train(bo))
    expect stored_rows("reports").count(row => row.value.contains("pending")) >= 20
  })
}

// Asks for more models than the team's queue holds, on a slow disk. Each is deleted, to keep within
// the quota of models, but its job stays queued.
fn fill_queue(client: TestClient) {
  set_disk_fault(:slow(1s))
  _ = tasks.map_index(
    50,
    _ => for _ in 0..45 {
      reply = client.post("/models", `{}`)
      if reply.status() == 202 {
        expect client.delete("/models/{reply.text_at("id")}").status() == 204
      } else {
        expect is_refusal(reply, 429, "queue_full")
      }
    },
  )
}

test "deleting pending models doesn't let a team fill the queue" with scenarios {
  set_time_limit(5m)
  with_server(() => {
    ann = sign_up("ann")
    _ = upload(ann, examples)
    rows_before = stored_rows().size
    fill_queue(ann)

    // That leaves room for a team to delete 1,000 pending models, and ask for them all again.
    expect 1_990 <= stored_rows().size - rows_before <= 2_010
    set_disk_fault(:ok)
    wait(1m)
    expect train(ann).text_at("status") == "ready"
  })
}

test "reports and trainings count toward the same 2,000 in the queue" with scenarios {
  set_time_limit(5m)
  with_server(() => {
    ann = sign_up("ann")
    ids = List.filled_by(51, _ => model_of_seven(ann))
    (reported, unreported) = (ids[0], ids[1..])
    _ = report_on(ann, reported)
    fill_queue(ann)

    // The queue moves meanwhile, so there's room for a few.
    replies = tasks.map(unreported, id => ann.post("/models/{id}/report", ""))
    expect replies.count(reply => reply.status() == 202) < 10
    for at, reply in replies {
      if reply.status() == 202 { continue }
      expect is_refusal(reply, 429, "queue_full") and reply.contains("trainings and reports")
      expect is_refusal(ann.get("/models/{unreported[at]}/report"), 404, "no_report")
    }

    expect ann.post("/models/{reported}/report", "").status() == 200
  })
}
