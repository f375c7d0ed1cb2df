// A training that an orderly shutdown interrupts is run again, and isn't recorded as failed.
import tasks
import ./helpers/client { sign_up, start_training, upload, when_ready }
import ./helpers/forms { largest_form }
import ./helpers/server { shut_down, start }

fn main() {
  var server = start()
  api = sign_up()
  _ = upload(api, largest_form())

  // A team's trainings run one after another, so once the first is ready, the next is under way.
  // There are enough of them to outlast the second that a shutdown gives an idle connection.
  ids = List.filled_by(6, _ => start_training(api))
  first = when_ready(api, ids[0])
  shut_down(server)
  stopped_at = Clock.now()

  // An interruption isn't a failed try, however often it comes.
  for _ in 0..6 {
    server = start()
    _ = tasks.sleep(100ms)
    shut_down(server)
  }

  server = start()
  models = ids.map(id => when_ready(api, id))
  if models.any(model => model.fingerprint != first.fingerprint) { panic("the models differ") }
  if not models.any(model => model.finished_at is some(at) and at >= stopped_at) {
    panic("the shutdown interrupted nothing")
  }

  shut_down(server)
}
