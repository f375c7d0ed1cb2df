import server/saved_state
import ./state { ModelEntry }

const two_files = [
  LabeledText { label: "bug", text: "a b" },
  LabeledText { label: "spam", text: "a" },
]

test "a model is built only if it's within each limit" {
  :ready(trained) = build(two_files, Limits {}) else panic("it's small")
  exact = Limits { labels: 2, counts: 3, export_bytes: trained.export_bytes }
  expect build(two_files, exact) is :ready(_)
  expect build(two_files, Limits { ..exact, labels: 1 }) is :failed(:too_many_labels)
  expect build(two_files, Limits { ..exact, counts: 2 }) is :failed(:too_large)
  expect build(two_files, Limits { ..exact, export_bytes: trained.export_bytes - 1 })
    is :failed(:too_large)
}

fn sized(export_bytes: Size) -> Status {
  :ready(trained) = build(two_files, Limits {}) else panic("it's small")
  :ready(Trained { ..trained, export_bytes })
}

test "a model that would take its team past 128 MB fails" {
  var state = State {}, tx = saved_state.fake_tx("ann", Moment.epoch())
  for id in ["m0", "m1", "m2"] {
    entry = ModelEntry { requested_at: Moment.epoch(), batches: [] }
    state.models.insert(("ann", id), Private("ann", entry))
  }

  for (id, bytes) in [("m0", 127_000_000), ("m1", 1_000_001), ("m2", 1_000_000)] {
    finish(edit state, tx, id, sized(bytes))
  }

  viewer = access.writer_for(tx)
  expect viewer.model(state, "m1").status is :failed(:over_quota)
  expect viewer.model(state, "m2").status is :ready(_)
}
