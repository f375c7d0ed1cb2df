// Scenes run the real server on a simulated network, disk and clock. These ones cover every route,
// and each feature has its own in scenes/.
import server/access_test { Customer }
import server/request_search
import server/scenarios { anonymous }
import server/two_worlds
import ./scenes/steps { correct, log_in, report_on, sign_up, train, upload, with_key }

pub fn with_server(scenario: fn()) { scenarios.run(main, scenario) }

pub fn with_join_code(code: Str, scenario: fn()) {
  scenarios.run(main, settings: ["JOIN_CODE={code}"], scenario)
}

// The next two tests find each route by themselves. If one of them can't make a request work, send
// that route one here.
fn set_up_customer(name: Str) -> Customer {
  (owner, spare) = (sign_up(name), log_in(name))
  _ = upload(with_key(owner, "first"), [("{name} bug", "{name} crashed")])
  _ = correct(
    owner,
    upload(owner, [("{name} praise", "{name} paid")]).text_at("id"),
    1,
    "{name} billing",
  )
  _ = report_on(owner, train(owner).text_at("id"))
  _ = upload(owner, [("{name} spam", "{name} won")])  // No model uses this, so it can be deleted.
  Customer { people: [owner], leavers: [(spare, spare.new_request("POST", "/logout", ""))] }
}

test "each route keeps teams apart" with scenarios {
  set_time_limit(5m)
  access_test.run(with_server, set_up_customer)
}

test "no sequence of requests breaks a rule" (seed: request_search.Seed) with scenarios {
  request_search.run(with_server, seed, set_up_customer)
}

test "nobody else can tell what Ann has uploaded, corrected, trained or had reported on"
    with scenarios {
  two_worlds.run(with_server, worlds => {
    (ann, bo) = (set_up_customer("ann").people[0], set_up_customer("bo").people[0])
    _ = worlds.secretly(owner: ann, outsiders: [bo, anonymous()], () => {
      batch = upload(with_key(ann, "second"), [("billing", "refund")]).text_at("id")
      _ = correct(ann, batch, 1, "refunds")
      report_on(ann, train(ann).text_at("id"))
    })
  })
}
