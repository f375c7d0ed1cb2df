// Signing up while JOIN_CODE is set.
import json
import tasks
import server/scenarios {
  Reply, anonymous, as_user, checkpoint, count_writes_containing, send_sigterm, start, stored_rows,
}
import ../main { with_join_code, with_server }
import ./samples { examples }
import ./steps { Encoding, is_refusal, log_in, send_fields, upload }

const right_code = "correct-horse-battery"

fn join(name: Str, code: Str?) -> Reply {
  var body = json.object().put("name", name).put("password", "{name} password")
  if code is some(sent) { body = body.put("code", sent) }
  anonymous().post("/join", body.finish())
}

test "while a join code is set, a team needs it to sign up" with scenarios {
  with_join_code(right_code, () => {
    wrong: List<Str?> = [none, "correct-horse-batter", "Correct-horse-battery"]
    for code in wrong { expect is_refusal(join("ann", code), 403, "bad_code") }
    expect anonymous().post("/login", "name=ann&password=ann+password", :form).status() == 401

    joined = join("ann", right_code)
    expect joined.status() == 200 and not joined.text_at("token").is_empty()
    expect is_refusal(join("ann", "Correct-horse-battery"), 403, "bad_code")
    expect is_refusal(join("ann", right_code), 409, "taken")
  })
}

test "teams log in as before when the join code is set, changed or unset" with scenarios {
  with_server(() => {
    expect join("bob", none).status() == 200
    expect join("cy", "a code that nobody asked for").status() == 200

    start(["JOIN_CODE={right_code}"])
    batch = upload(as_user("ann").with_login(join("ann", right_code)), examples).text_at("id")

    start(["JOIN_CODE=éééééééé"])  // That's 16 bytes.
    expect log_in("ann").get("/batches").text_at("batches.0.id") == batch
    expect log_in("bob").get("/batches").status() == 200
    expect is_refusal(join("di", right_code), 403, "bad_code")
    expect join("di", "éééééééé").status() == 200

    start(["JOIN_CODE="])  // In a scene, that unsets it.
    expect join("ed", none).status() == 200
  })
}

fn send_join(encoding: Encoding, fields: [(Text, Text)]) -> Reply {
  send_fields(anonymous(), "POST", "/join", encoding, fields)
}

test "without the exact join code, nothing is created and the answer is always the same" (
  guess: Text,
) with scenarios {
  with_join_code(right_code, () => {
    since = checkpoint()
    expect join("ann", right_code).status() == 200
    (rows, refusal) = (stored_rows().size, join("bo", none))
    near_misses = ["", " ", "\n", "\u{0}", "\u{200b}", "{guess}!"].flat_map(extra => [
      "{extra}{right_code[1..]}",
      "{extra}{right_code}",
      "{right_code}{extra}",
    ])

    // The name may be free, taken or invalid, and the password good, too short or missing.
    logins: List<List<(Text, Text)>> = [
      [("name", "bo"), ("password", "bo password")],
      [("name", "ann"), ("password", "ann password")],
      [("name", " "), ("password", "x")],
      [("note", guess)],
    ]

    for encoding in Encoding.all {
      for login in logins {
        expect send_join(encoding, login).body == refusal.body
        expect send_join(encoding, login + [("code", guess)]).body == refusal.body
      }

      for code in near_misses.filter(it => it != right_code) {
        expect send_join(encoding, logins[0] + [("code", code)]).body == refusal.body
      }
    }

    for body in ["", guess, `{"code":`, `{"code":null}`, `{"code":7}`, `{"code":true}`] {
      expect anonymous().post("/join", body).body == refusal.body
    }

    expect is_refusal(refusal, 403, "bad_code") and not refusal.contains(right_code)
    expect stored_rows().size == rows
    for encoding in Encoding.all {
      login: List<(Text, Text)> = [("name", encoding.name), ("password", "a long password")]
      joined = send_join(encoding, login + [("code", right_code)])
      expect joined.status() == 200 and not joined.contains(right_code)
    }

    send_sigterm()
    expect since.places_reached(right_code).is_empty() and count_writes_containing(right_code) == 0
  })
}

test "of callers who sign up at once, only one with the join code gets the name" with scenarios {
  with_join_code(right_code, () => {
    codes: List<Str?> = [none, right_code, "a guess", right_code]
    statuses = simulate(only: [], () => tasks.map(codes, code => join("ann", code).status()))
    expect statuses is [403, 200, 403, 409] | [403, 409, 403, 200]
  })
}
