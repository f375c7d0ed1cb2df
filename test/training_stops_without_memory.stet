// A training that doesn't fit in memory ends as `stopped`, and the server carries on.
import ./helpers/client { naming, sign_up, start_training, upload, when_finished, when_ready }
import ./helpers/forms { form_of_labels, largest_form }
import ./helpers/server { shut_down, start, start_with_memory }

fn main() {
  var server = start_with_memory("150M")
  api = sign_up()
  _ = upload(api, largest_form())
  id = start_training(api)
  if when_finished(api, id).failure != "stopped" { panic("the training wasn't stopped") }
  _ = when_ready(api, start_training(api, naming([upload(api, form_of_labels(0, 1))])))
  shut_down(server)

  // Here there's room to build the model, but not to save it. It still has to end.
  server = start_with_memory("340M")
  _ = when_finished(api, start_training(api))
  shut_down(server)

  // With enough memory, the same files can be trained, but the model that failed isn't run again.
  server = start()
  _ = when_ready(api, start_training(api))
  if when_finished(api, id).failure != "stopped" { panic("a finished model has changed") }
  shut_down(server)
}
