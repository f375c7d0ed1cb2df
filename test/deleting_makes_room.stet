// On a server that uploads have filled, large batches can be deleted, a team can leave, and an
// upload that's repeated gets its first reply.
import io
import tasks
import web
import ./helpers/client {
  batches_of, delete, fill_up, posting, sign_up, sign_up_many, upload, write_with_key,
}
import ./helpers/forms { form_of_size }
import ./helpers/server { discard, restart, start_with_memory }

data Filled { ann: web.Client, bob: web.Client, anns_batches: List<Text> }

fn fill() -> Filled {
  (ann, bob, others) = (sign_up("ann"), sign_up("bob"), sign_up_many(14))
  large = form_of_size(500, 18_000)
  anns_batches = List.filled_by(7, _ => upload(ann, large))
  for _ in 0..3 { _ = upload(bob, large) }
  small = form_of_size(500, 1_000)
  keyed = web.Request { ..posting(small), headers: [("idempotency-key", "k1")] }

  first = bob.request("/batches", keyed)
  fill_up(others, small)
  if bob.request("/batches", keyed).body != first.body { panic("a repeat got another reply") }
  Filled { ann, bob, anns_batches }
}

fn check_deleting(is_restarted: Bool) {
  var server = start_with_memory("512M")
  filled = fill()
  if is_restarted { server = restart(server, "512M") }
  for id in filled.anns_batches { delete(filled.ann, "/batches/{id}") }
  _ = upload(filled.ann, form_of_size(500, 18_000))
  discard(server)
}

fn check_leaving() {
  server = start_with_memory("512M", :file("log", :truncate))
  filled = fill()
  delete(filled.bob, "/me")
  _ = tasks.sleep(5s)

  // There's room for these only once Bob's files have gone. They nearly fill the server again, and
  // a rewrite of the journal may then stop one, as src/deleting.stet explains.
  newcomer = sign_up("cy")
  for _ in 0..30 {
    _ = write_with_key(newcomer, "/batches", posting(form_of_size(500, 1_000)))
  }

  if batches_of(newcomer).size != 30 { panic("an upload wasn't saved exactly once") }
  discard(server)
  if io.read_text("log").contains("stuck") { panic("the log says that something is stuck") }
}

fn main() {
  check_deleting(is_restarted: false)
  check_deleting(is_restarted: true)
  check_leaving()
}
