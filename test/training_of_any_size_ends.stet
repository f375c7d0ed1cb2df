// Every training ends, wherever it runs out of memory: in building its model, or in saving it.
import ./helpers/client {
  delete_model_with_key, models_of, naming, sign_up, start_training_with_key, upload, when_finished,
}
import ./helpers/forms { form_of_labels }
import ./helpers/server { shut_down, start_with_memory }

fn main() {
  server = start_with_memory("120M")
  api = sign_up()

  // Each model has 30,000 more counts than the one before.
  batches = List.filled_by(16, at => upload(api, form_of_labels(15 * at, 15 * (at + 1))))
  ids = List.filled_by(batches.size, at => start_training_with_key(api, naming(batches[..at + 1])))
  var endings = List<Text>()
  for id in ids {
    model = when_finished(api, id)
    endings.push(if model.status == "ready" { model.status } else { model.failure })
    delete_model_with_key(api, id)
  }

  if endings[0] != "ready" or endings[ids.size - 1] != "stopped" {
    panic("the sizes don't reach from one that fits to one that doesn't")
  }

  if not endings.all(ending => ending is "ready" | "stopped") { panic("one failed another way") }
  if models_of(api).size != 0 { panic("a write wasn't done exactly once") }
  shut_down(server)
}
