// How long a login lasts.
import server/scenarios { day, move_clock, wait }
import ../main { with_server }
import ./steps { log_in, sign_up }

test "a token lasts 30 days, however often it's used" with scenarios {
  with_server(() => {
    ann = sign_up("ann")
    for _ in 0..30 {
      move_clock(day - 1m)
      expect ann.get("/batches").status() == 200
    }

    move_clock(31m)
    expect ann.get("/batches").status() == 401
  })
}

test "a 21st login ends the least recently used one" with scenarios {
  with_server(() => {
    (busy, idle) = (sign_up("ann"), log_in("ann"))
    others = List.filled_by(18, _ => log_in("ann"))
    wait(1h)
    for session in others + [busy] { _ = session.get("/batches") }
    _ = log_in("ann")
    expect idle.get("/batches").status() == 401
    for session in others + [busy] { expect session.get("/batches").status() == 200 }
  })
}
