// Whatever kind of row has filled a server, it needs no more memory for them after a restart. Each
// list or map here is just over a power of two, where one that grew by doubling would waste most.
import web
import ./helpers/client {
  delete, fill_up, log_in, sign_up, sign_up_many, start_report, start_training, upload, when_ready,
  when_reported,
}
import ./helpers/forms { form_of, form_of_size }
import ./helpers/server { discard, restart, start_with_memory }

// With much less, the library sets none aside for logins.
const memory: Setting = "128M"

type Kind = tiny_files | counts | labels | batch_ids | mistakes

fn words(count: Int) -> Text { List.filled_by(count, at => "w{at}").join(" ") }

// Returns their ids, once they're all ready.
fn train_many(api: web.Client, count: Int) -> List<Text> {
  List.filled_by(count, _ => start_training(api)).map(id => when_ready(api, id).id)
}

// Fills about half of the memory.
fn save_many(kind: Kind) {
  api = sign_up("ann")
  match kind {
    :tiny_files => for _ in 0..1_000 { _ = upload(api, form_of_size(257, 1)) }
    :counts => {
      _ = upload(api, form_of(List.filled_by(10, at => ("L{at}", words(1_025)))))
      _ = train_many(api, 58)
    }
    :labels => {
      _ = upload(api, form_of(List.filled_by(257, at => ("L{at}", words(5)))))
      _ = train_many(api, 270)
    }
    :batch_ids => {
      for _ in 0..257 { _ = upload(api, form_of_size(1, 1)) }
      _ = train_many(api, 900)
    }
    :mistakes => {
      _ = upload(api, form_of(List.filled_by(258, at => ("L{at % 2}", "w{at}"))))
      ids = train_many(api, 900)
      for id in ids { start_report(api, id) }
      for id in ids { _ = when_reported(api, id) }
    }
  }
}

fn main() {
  small = form_of_size(100, 1_000)
  for kind in Kind.all {
    Log.line("filling the server with {kind}")
    var server = start_with_memory(memory)
    (bob, others) = (sign_up("bob"), sign_up_many(2))
    spares = List.filled_by(60, _ => upload(bob, small))
    save_many(kind)
    fill_up(others, small)

    // That leaves 6 MB free. A development build takes 3 MB more after a start, whatever its data.
    for id in spares { delete(bob, "/batches/{id}") }
    _ = upload(bob, small)
    server = restart(server, memory)
    _ = upload(log_in("bob"), small)
    discard(server)
  }
}
