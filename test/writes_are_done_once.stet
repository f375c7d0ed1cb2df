// While one team's trainings fill the memory, another's writes may be stopped. Each is done exactly
// once if it's repeated with its key.
import web
import ./helpers/client {
  batches_of, posting, sign_up, start_training, start_training_with_key, upload, when_ready,
  write_with_key,
}
import ./helpers/forms { form_of_labels }
import ./helpers/server { shut_down, start_with_memory }

fn main() {
  server = start_with_memory("120M")
  (ann, bo) = (sign_up("ann"), sign_up("bo"))

  // Now and then a write has to copy this model to a new journal, which takes about 20 MB.
  _ = upload(bo, form_of_labels(0, 90))
  _ = when_ready(bo, start_training(bo))

  // None of these fits.
  _ = upload(bo, form_of_labels(0, 300))
  for _ in 0..30 { _ = start_training_with_key(bo) }

  call = posting(form_of_labels(0, 10))
  for _ in 0..400 {
    _ = write_with_key(ann, "/batches", call)
    [batch] = batches_of(ann) else panic("an upload wasn't saved exactly once")
    _ = write_with_key(ann, "/batches/{batch.id}", web.Request { method: "DELETE" })
    if not batches_of(ann).is_empty() { panic("a batch wasn't deleted") }
  }

  shut_down(server)
}
