// Corrects labels on the built server, for a team whose files come to exactly its 64 MB.
import exec
import web
import ./helpers/client {
  correct, delete, labels_of, naming, sign_up, start_training, upload, when_ready,
}
import ./helpers/forms { form_of }
import ./helpers/server { shut_down, start }

const seven_files: List<(Text, Text)> = [
  ("bug", "app crash"),
  ("bug", "app crash on login"),
  ("bug", "login crash"),
  ("billing", "refund my invoice"),
  ("billing", "invoice refund refund"),
  ("billing", "app login"),
  ("spam", "win cash"),
]

fn size_of(files: [(Text, Text)]) -> Int {
  files.sum(((label, text)) => "a.txt".size + label.size + text.size)
}

// Uploads one file, labeled `filler`, that takes this much of the quota.
fn upload_of_size(api: web.Client, size: Int) -> Text {
  upload(api, form_of([("filler", "x".repeat(size - size_of([("filler", "")])))]))
}

// Returns the ids of the batches that it takes.
fn fill(api: web.Client, bytes: Int) -> List<Text> {
  var ids = List<Text>(), room = bytes
  while room > 0 {
    size = min(room, 9_999_000)
    ids.push(upload_of_size(api, size))
    room -= size
  }

  ids
}

fn check_status(api: web.Client, batch: Str, number: Int, label: Str, expected: Int) {
  status = correct(api, batch, number, label)
  if status != expected { panic("a correction got {status}, and not {expected}") }
}

fn main() {
  var server = start()
  api = sign_up()
  batch = upload(api, form_of(seven_files))
  largest = fill(api, 64_000_000 - size_of(seven_files))[0]

  check_status(api, batch, 1, "spam", 409)
  if labels_of(api, batch)[0] != "bug" { panic("a refused correction was saved") }
  check_status(api, batch, 1, "bug", 200)
  check_status(api, batch, 6, "bug", 200)

  // The labels that a model keeps take no room.
  _ = when_ready(api, start_training(api, naming([batch])))
  check_status(api, batch, 1, "spam", 200)
  check_status(api, batch, 6, "Bug", 200)

  // That leaves three bytes, even after a restart.
  _ = exec.stop(server, :kill, 0s)
  server = start()
  check_status(api, largest, 1, "filler1234", 409)
  check_status(api, largest, 1, "filler123", 200)
  check_status(api, batch, 2, "spam", 409)

  // Deleting a batch gives back what its correction took too.
  delete(api, "/batches/{largest}")
  _ = upload_of_size(api, 9_999_003)
  check_status(api, batch, 2, "spam", 409)
  shut_down(server)
}
