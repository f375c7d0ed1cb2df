// A training that fits in memory gives a model, even while another team is filling that memory.
import tasks
import web
import ./service { naming, shut_down, start_training, start_with_memory, upload_labels, when_ready }

// Trains a model of each size, and deletes it.
fn train_each(api: web.Client, batches: [Text]) {
  for batch in batches {
    model = when_ready(api, start_training(api, naming([batch])))
    _ = api.request("/models/{model.id}", web.Request { method: "DELETE" })
  }
}

// Each download takes memory while it's being made, and may be refused for want of it.
fn download_at_once(api: web.Client, id: Str) {
  _ = tasks.map_index(8, _ => {
    for _ in 0..10 { _ = api.send("/models/{id}/export", web.Request {}) }
  })
}

fn main() {
  server = start_with_memory("120M")
  (ann, bo) = (service.sign_up("ann"), service.sign_up("bo"))
  batches = List.filled_by(9, at => upload_labels(ann, 0, 90 - 10 * at))
  _ = upload_labels(bo, 0, 60)
  saved = when_ready(bo, start_training(bo))
  train_each(ann, batches)

  _ = tasks.all(() => download_at_once(bo, saved.id), () => train_each(ann, batches))

  // None of these fits.
  _ = upload_labels(bo, 0, 300)
  for _ in 0..30 { _ = start_training(bo) }
  train_each(ann, batches)
  shut_down(server)
}
