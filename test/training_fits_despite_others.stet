// A training that fits in memory gives a model, even while another team is filling that memory.
import tasks
import web
import ./helpers/client {
  delete_model_with_key, models_of, naming, sign_up, start_training, start_training_with_key,
  upload, when_ready,
}
import ./helpers/forms { form_of_labels }
import ./helpers/server { shut_down, start_with_memory }

// Trains a model of each size, and deletes it.
fn train_each(api: web.Client, batches: [Text]) {
  for batch in batches {
    model = when_ready(api, start_training_with_key(api, naming([batch])))
    delete_model_with_key(api, model.id)
  }
}

// Each download takes memory while it's being made, and may be refused for want of it.
fn download_at_once(api: web.Client, id: Str) {
  _ = tasks.map_index(8, _ => {
    for _ in 0..10 { _ = api.send("/models/{id}/export", web.Request {}) }
  })
}

fn main() {
  server = start_with_memory("120M")
  (ann, bo) = (sign_up("ann"), sign_up("bo"))
  batches = List.filled_by(9, at => upload(ann, form_of_labels(0, 90 - 10 * at)))
  _ = upload(bo, form_of_labels(0, 60))
  saved = when_ready(bo, start_training(bo))
  train_each(ann, batches)

  _ = tasks.all(() => download_at_once(bo, saved.id), () => train_each(ann, batches))

  // None of these fits.
  _ = upload(bo, form_of_labels(0, 300))
  for _ in 0..30 { _ = start_training_with_key(bo) }
  train_each(ann, batches)
  if models_of(ann).size != 0 or models_of(bo).size != 31 {
    panic("a write wasn't done exactly once")
  }

  shut_down(server)
}
