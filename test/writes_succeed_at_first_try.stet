// With memory to spare, every write succeeds at its first try, even while another team's trainings
// and reports run. No request here is repeated, so any that's refused or stopped fails the script.
import tasks
import web
import ./helpers/client {
  Report, correct, delete, models_of, naming, sign_up, start_report, start_training, upload,
  when_ready, when_reported,
}
import ./helpers/forms { form_of_labels }
import ./helpers/server { shut_down, start }

// Uploads and corrects a batch, trains and reports on it, and deletes them all.
fn write_each_kind(api: web.Client, label_count: Int) {
  batch = upload(api, form_of_labels(0, label_count))
  if correct(api, batch, 1, "label 1") != 200 { panic("a correction failed") }
  id = when_ready(api, start_training(api, naming([batch]))).id
  start_report(api, id)
  if when_reported(api, id).files != label_count { panic("a report failed") }
  delete(api, "/models/{id}")
  delete(api, "/batches/{batch}")
}

// These writes wait for no job, so they meet the other team's at every stage. There are enough that
// some also have to copy its models to a new journal.
fn write_until_reported(api: web.Client, other: web.Client, id: Str) {
  if not is_pending(other, id) {
    panic("the other team's jobs ended too soon to test anything")
  }

  while is_pending(other, id) { delete(api, "/batches/{upload(api, form_of_labels(0, 10))}") }
}

fn is_pending(api: web.Client, id: Str) -> Bool {
  api.get_json<Report>("/models/{id}/report").status == "pending"
}

fn download_at_once(api: web.Client, id: Str) {
  _ = tasks.map_index(8, _ => for _ in 0..5 { _ = api.get("/models/{id}/export") })
}

fn main() {
  server = start()
  (ann, bo) = (sign_up("ann"), sign_up("bo"))

  // A training of this size fills the memory in training_fits_despite_others.stet.
  _ = upload(bo, form_of_labels(0, 300))
  trained = List.filled_by(8, _ => start_training(bo)).map(id => when_ready(bo, id).id)
  queued = trained.map(id => {
    training = start_training(bo)
    start_report(bo, id)
    training
  })

  _ = tasks.all(
    () => write_until_reported(ann, bo, trained[trained.size - 1]),
    () => for at in 0..9 { write_each_kind(ann, 90 - 10 * at) },
    () => download_at_once(bo, trained[0]),
  )

  for id in queued { _ = when_ready(bo, id) }
  if trained.any(id => when_reported(bo, id).files != 300) { panic("a report failed") }
  if models_of(ann).size != 0 or models_of(bo).size != 16 {
    panic("a write wasn't done exactly once")
  }

  shut_down(server)
}
