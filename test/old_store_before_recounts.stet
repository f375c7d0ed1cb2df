// Models from before a batch could be shown with their labels can be recounted too.
// old_stores/before_recounts/ is what that program saved: a batch of seven files, whose sixth was
// corrected after each of three models, and a report on the last. Today's program can't write it
// again.
import ./helpers/client { labels_for, labels_of, log_in, when_ready, when_reported }
import ./helpers/server { shut_down, start_on }

const old_store = embed "old_stores/before_recounts/"
const batch_id = "06647fabeca1e0644ae0170c5aa16b94"

// Each is a model's id, its label for the sixth file, and how its fingerprint begins.
const models: [(Str, Str, Str); 3] = [
  ("06647fabeca5c8485a3fa0948bab4df4", "billing", "387e5eb18e7b8838"),
  ("06647fabecad98644738eb6c7e4d24e2", "bug", "01ab17162cbd36b5"),
  ("06647fabed0b5886822682a5fab0e1f4", "spam", "314acde77db32151"),
]

fn main() {
  server = start_on(old_store)
  api = log_in()
  if labels_of(api, batch_id)[5] != "junk" { panic("the latest label has changed") }
  for (id, label, fingerprint) in models {
    if labels_for(api, batch_id, id)[5] != label { panic("a model is shown with the wrong label") }
    if not when_ready(api, id).fingerprint.starts_with(fingerprint) { panic("a model has changed") }
  }

  if when_reported(api, models[2].0).right != 5 { panic("the report has changed") }
  shut_down(server)
}
