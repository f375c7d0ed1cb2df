// Whatever a team has, it can delete it at the first try, while others keep the server full. That
// goes on for long enough that the store tries to rewrite its journal, both before and after a
// restart.
import uuid
import web
import ./helpers/client {
  correct, delete, log_in, naming, sign_up, sign_up_many, start_report, start_training, upload,
  upload_if_room, when_ready, when_reported,
}
import ./helpers/forms { form_of, form_of_size, words_of }
import ./helpers/server { restart, shut_down, start_with_memory }

const memory: Setting = "200M"

// Teams that keep the server full, and the batches that each has uploaded.
data Crowd { teams: List<web.Client>, batches: List<(Int, Text)> = [] }

fn Crowd.fill(edit self) {
  for form in [form_of_size(500, 1_000), form_of_size(20, 1_000)] {
    loop {
      team = @batches.size % @teams.size
      @batches.push((team, upload_if_room(@teams[team], form) else break))
    }
  }
}

// The journal grows by a batch in each round. A key is a row to add, even for a deletion.
fn Crowd.churn(edit self, rounds: Int) {
  for _ in 0..rounds {
    @fill()
    (team, id) = @batches.remove(0)
    key = "{uuid.v4(Random.bytes(16))}"
    call = web.Request { method: "DELETE", headers: [("idempotency-key", key)] }
    _ = @teams[team].request("/batches/{id}", call)
  }
}

// Returns the paths of a large row of each kind, in an order in which they can be deleted.
fn save_large_rows(api: web.Client) -> List<Url> {
  wordy = upload(api, form_of(List.filled_by(100, at => ("label {at % 2}", words_of(at)))))
  largest = upload(api, form_of_size(1, 9_999_000))
  many = List.filled_by(900, _ => upload(api, form_of_size(1, 1)))
  for number in 1..=100 { _ = correct(api, wordy, number, "corrected {number % 2}") }
  large_model = when_ready(api, start_training(api, naming([wordy]))).id
  start_report(api, large_model)
  _ = when_reported(api, large_model)
  wide_model = when_ready(api, start_training(api, naming(many))).id
  ["/models/{wide_model}", "/models/{large_model}", "/batches/{wordy}", "/batches/{largest}"]
}

fn main() {
  var server = start_with_memory(memory)
  ann = sign_up("ann")
  paths = save_large_rows(ann)
  var crowd = Crowd { teams: sign_up_many(10) }
  for _ in 0..2 {
    crowd.churn(300)
    crowd.fill()
    server = restart(server, memory)
    _ = log_in("ann")
  }

  for path in paths {
    crowd.fill()
    delete(ann, path)
  }

  crowd.fill()
  leaving = web.Request { method: "DELETE", body: :json(`{"password": "a long password"}`) }
  _ = ann.request("/me", leaving)
  shut_down(server)
}
