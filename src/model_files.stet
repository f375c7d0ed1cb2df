// Reads the files that a model is trained on, and that its report judges.
import ./access
import ./corpus { LabeledText }
import ./corrections { Corrections }
import ./state { Batch, Key, State }

pub spec fn texts_in(batch: Batch?, corrected: Corrections, model_id: Text) -> [LabeledText] {
  files = batch?.as_uploaded() else return []
  range_list(0, files.size).map(at => {
    LabeledText {
      label: corrected.seen_by(model_id, at + 1) else files[at].label,
      text: files[at].text,
    }
  })
}

pub spec fn files_in(state: State, model: Key, batch_ids: [Text]) -> [LabeledText] {
  (team, model_id) = model
  batch_ids.flat_map(
    id => texts_in(state.batch_at((team, id)), state.corrections_at((team, id)), model_id)
  )
}

// Returns every file of each of the model's batches, and no others, with the labels that they had
// when it was asked for.
pub fn files_of(state: State, viewer: access.Viewer, id: Str) -> List<LabeledText>? {
  claim if succeeds {
    match state.model_at(viewer.key(id)) {
      some(entry) =>
        result is some(files) and files == files_in(state, viewer.key(id), entry.batches)
      none => result is none
    }
  }

  stored = try state.models.get(viewer.key(id))
  entry = viewer.own(stored)
  var files = List<LabeledText>()
  for at, batch_id in entry.batches {
    invariant files == files_in(state, viewer.key(id), entry.batches[..at])

    files.append(viewer.with_batch(state, batch_id, batch => {
      batch.map_files(:model(id), file => LabeledText { label: file.label, text: file.text })
    }))
  }

  files
}

// `relabeled` is the batch as it would be if it had been uploaded with its latest labels. A model
// that's asked for afterward reads the same files from either, and `build` depends on nothing else.
pub proof fn correcting_is_like_uploading(
  batch: Batch,
  corrected: Corrections,
  relabeled: Batch,
  model_id: Text,
) {
  require corrected.are_before(model_id), relabeled.as_uploaded().size == batch.as_uploaded().size
  require every at, file in batch.as_uploaded() {
    relabeled.as_uploaded()[at].text == file.text
      and relabeled.as_uploaded()[at].label == (corrected.latest(at + 1) else file.label)
  }

  claim texts_in(batch, corrected, model_id) == texts_in(relabeled, Corrections {}, model_id)
}
