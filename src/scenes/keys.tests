// Repeating a write with its idempotency-key.
import tasks
import server/scenarios { Reply, TestClient, day, kill, move_clock, start, stored_rows, wait }
import ../main { with_server }
import ./samples { model_of_seven, upload_seven }
import ./steps {
  batch_count, batch_ids, correct, is_refusal, labels_of, naming, sign_up, upload, upload_named,
  with_key,
}

const crash_report: (Str, Str, Str) = ("a.txt", "bug", "app crash")

fn expect_same_reply(script: TestClient, first: Reply) {
  again = upload_named(script, [crash_report])
  expect again.status() == 201 and again.body == first.body
}

fn upload_once(client: TestClient, number: Int) -> Reply {
  upload(with_key(client, "upload-{number}"), [("bug", "crash {number}")])
}

test "whatever fails, an accepted upload is kept and a retry doesn't save it twice" with scenarios {
  with_server(() => {
    ann = sign_up("ann")
    replies = simulate(() => tasks.map_index(2, i => upload_once(ann, i)))
    saved = ann.get("/batches")
    for reply in replies {
      if reply.end is :status(201) { expect saved.contains(reply.text_at("id")) }
    }

    retries = tasks.map_index(2, i => upload_once(ann, i))
    for at, retry in retries {
      expect retry.status() == 201
      if replies[at].end is :status(201) { expect retry.body == replies[at].body }
    }

    expect retries.count(retry => saved.contains(retry.text_at("id")))
      == saved.int_at("batches.size")

    expect batch_count(ann) == 2
  })
}

test "an upload that's repeated with its key gets the first reply, and saves nothing"
    with scenarios {
  with_server(() => {
    ann = sign_up("ann")
    script = with_key(ann, "k1")
    first = upload_named(script, [crash_report])
    expect first.status() == 201
    expect_same_reply(script, first)

    kill()
    start([])
    expect_same_reply(script, first)
    expect correct(ann, first.text_at("id"), 1, "spam").status() == 200
    expect_same_reply(script, first)
    expect batch_count(ann) == 1

    expect ann.delete("/batches/{first.text_at("id")}").status() == 204
    expect_same_reply(script, first)
    expect batch_count(ann) == 0
  })
}

test "another upload under a used key is refused, and a refusal uses up no key" with scenarios {
  with_server(() => {
    (ann, bob) = (sign_up("ann"), sign_up("bob"))
    first = upload_named(with_key(ann, "k1"), [crash_report])
    others: List<List<(Str, Str, Str)>> = [
      [("a.txt", "bug", "win cash")],
      [("a.txt", "spam", "app crash")],
      [("b.txt", "bug", "app crash")],
      [crash_report, crash_report],
    ]

    for files in others {
      expect is_refusal(upload_named(with_key(ann, "k1"), files), 409, "key_reused")
    }

    expect batch_count(ann) == 1
    own = upload_named(with_key(bob, "k1"), [crash_report])
    expect own.status() == 201 and own.text_at("id") != first.text_at("id")
    expect upload_named(with_key(ann, "k2"), [("a.txt", "", "app crash")]).status() == 400
    expect upload_named(with_key(ann, "k2"), [crash_report]).status() == 201
  })
}

// Several of these would look alike if their parts were sorted, or joined with nothing between.
const similar_uploads: List<List<(Text, Text, Text)>> = [
  [("a", "bc", "d")],
  [("ab", "c", "d")],
  [("a", "b", "cd")],
  [("a", "bc", "D")],
  [("a", "bc", "d"), ("a", "b", "cd")],
  [("a", "b", "cd"), ("a", "bc", "d")],
  [("a", "", "refused")],
]

type Small = Int where 0 <= it <= 1
type Similar = Int where 0 <= it <= 6
type Sending = send(team: Small, key: Small, Similar) | delete_batches(Small) | restart | wait
type Sendings = List<Sending> where it.size <= 16
data FirstUse { upload: Int, reply: Text, hours_ago: Int = 0 }

test "an upload is told that it succeeded only if those files were saved, once" (sendings: Sendings)
    with scenarios {
  with_server(() => {
    teams = [sign_up("ann"), sign_up("bob")]
    var used = Map<(Int, Int), FirstUse>(), saved = List.filled(2, List<Text>())
    for sending in sendings {
      match sending {
        :send(team, key, sent) => {
          files = similar_uploads[sent].map(it => (it.0[..], it.1[..], it.2[..]))
          reply = upload_named(with_key(teams[team], "k".repeat(1 + 9_000 * key)), files)
          if files[0].1.is_empty() {
            expect reply.status() == 400
          } else if used.get((team, key)) is some(first) {
            if first.upload == sent {
              expect reply.status() == 201 and reply.body == first.reply
            } else {
              expect is_refusal(reply, 409, "key_reused")
            }
          } else {
            expect reply.status() == 201
            expect labels_of(teams[team], reply.text_at("id")) == files.map(it => copy it.1)
            saved[team].insert(0, reply.text_at("id"))
            used[(team, key)] = FirstUse { upload: sent, reply: reply.body }
          }
        }
        :delete_batches(team) => {
          for id in saved[team] { _ = teams[team].delete("/batches/{id}") }
          saved[team].clear()
        }
        :restart => start([])
        :wait => {
          move_clock(13h)
          for _, edit first in used { first.hours_ago += 13 }
          used.retain((_, first) => first.hours_ago < 24)
        }
      }
    }

    expect teams.map(team => batch_ids(team)) == saved
  })
}

test "a key lasts for just a day, and then nothing is left of it" with scenarios {
  with_server(() => {
    ann = sign_up("ann")
    (script, rows) = (with_key(ann, "k1"), stored_rows().size)
    first = upload_named(script, [crash_report])
    wait(day - 5s)
    expect_same_reply(script, first)
    wait(10s)
    second = upload_named(script, [crash_report])
    expect second.status() == 201 and batch_count(ann) == 2

    wait(day - 5s)
    expect_same_reply(script, second)
    for id in batch_ids(ann) { _ = ann.delete("/batches/{id}") }
    wait(2h)
    expect stored_rows().size == rows
  })
}

test "of uploads at once under one key, one is saved, and only its twins get its reply"
    with scenarios {
  with_server(() => {
    ann = sign_up("ann")
    categories = ["bug", "spam", "bug", "spam"]
    replies = simulate(only: [], () => {
      tasks.map(categories, category => upload(with_key(ann, "k1"), [(category, "app crash")]))
    })

    [id] = batch_ids(ann) else panic("just one is saved")
    for at, reply in replies {
      if labels_of(ann, id) == [categories[at]] {
        expect reply.status() == 201 and reply.text_at("id") == id
      } else {
        expect is_refusal(reply, 409, "key_reused")
      }
    }
  })
}

test "no write is told that it's done because another used its key" with scenarios {
  with_server(() => {
    ann = sign_up("ann")
    (batch, model) = (upload_seven(ann), model_of_seven(ann))
    script = with_key(ann, "k1")
    for turn, route in [each(0..2), each(0..7)] {
      reply = match route {
        0 => upload(script, [("bug", "upload {turn}")])
        1 => script.post("/models", naming(List.filled(turn + 1, batch)))
        2 => script.post("/models/{model}/report", "")
        3 => correct(script, batch, 1, "spam")
        4 => script.delete("/models/{model}")
        5 => script.delete("/batches/{batch}")
        else => script.delete("/me")
      }

      expect if turn == 0 { reply.status() < 300 } else { is_refusal(reply, 409, "key_reused") }
    }
  })
}

test "at the quota of batches, a repeat gets its reply, and a refusal uses up no key"
    with scenarios {
  set_time_limit(120s)
  with_server(() => {
    ann = sign_up("ann")
    first = upload_named(with_key(ann, "k1"), [crash_report])
    for _ in 0..999 { expect upload_named(ann, [crash_report]).status() == 201 }
    expect is_refusal(upload_named(with_key(ann, "k2"), [crash_report]), 409, "conflict")
    expect_same_reply(with_key(ann, "k1"), first)

    expect ann.delete("/batches/{batch_ids(ann)[0]}").status() == 204
    expect upload(with_key(ann, "k2"), [("spam", "win cash")]).status() == 201
  })
}

test "a repeated correction gets its first reply, and doesn't undo a later one" with scenarios {
  with_server(() => {
    ann = sign_up("ann")
    (script, batch) = (with_key(ann, "k1"), upload_seven(ann))
    first = correct(script, batch, 6, "bug")
    expect correct(ann, batch, 6, "spam").status() == 200
    kill()
    start([])

    again = correct(script, batch, 6, "bug")
    expect again.status() == 200 and again.body == first.body
    expect is_refusal(correct(script, batch, 6, "junk"), 409, "key_reused")
    expect labels_of(ann, batch)[5] == "spam"
  })
}
