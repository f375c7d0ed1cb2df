// A training that fits in memory gives a model, even while another team is filling that memory.
import web
import ./service { shut_down, start_training, start_with_memory, upload_labels, when_ready }

fn delete_when_ready(api: web.Client, id: Str) {
  _ = when_ready(api, id)
  _ = api.request("/models/{id}", web.Request { method: "DELETE" })
}

fn main() {
  server = start_with_memory("120M")
  (ann, bo) = (service.sign_up("ann"), service.sign_up("bo"))
  _ = upload_labels(ann, 0, 90)
  delete_when_ready(ann, start_training(ann))

  // None of these fits.
  _ = upload_labels(bo, 0, 300)
  for _ in 0..30 { _ = start_training(bo) }
  for _ in 0..15 { delete_when_ready(ann, start_training(ann)) }
  shut_down(server)
}
