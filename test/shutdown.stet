// A training that an orderly shutdown interrupts is run again, and isn't recorded as failed.
import tasks
import ./helpers/client { sign_up, start_training, upload, when_ready }
import ./helpers/forms { form_of, words_of }
import ./helpers/server { discard, shut_down, start }

// Shuts the server down during this many trainings. Returns false if they all finished first.
fn interrupts_some_of(training_count: Int) -> Bool {
  var server = start()
  api = sign_up()

  // Each reads a million tokens. With more models, each has fewer labels, to keep within the quota.
  labels = 3_000 / training_count
  files = List.filled_by(500, at => ("label {at % labels}", words_of(at % labels)))
  _ = upload(api, form_of(files))

  // A team's trainings run one after another, so once the first is ready, the next is under way.
  ids = List.filled_by(training_count, _ => start_training(api))
  first = when_ready(api, ids[0])
  shut_down(server)
  stopped_at = Clock.now()

  // An interruption isn't a failed try, however often it comes.
  for _ in 0..6 {
    server = start()
    _ = tasks.sleep(100ms)
    shut_down(server)
  }

  server = start()
  models = ids.map(id => when_ready(api, id))
  if models.any(model => model.fingerprint != first.fingerprint) { panic("the models differ") }
  discard(server)
  models.any(model => model.finished_at is some(at) and at >= stopped_at)
}

// Trainings go on for the second that a shutdown gives an idle connection. A faster machine needs
// more of them to outlast that.
fn main() {
  for training_count in [6, 30, 150, 750] {
    if interrupts_some_of(training_count) { return }
  }

  panic("the shutdown interrupted nothing")
}
