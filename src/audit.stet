// A model in the form that auditors compare. Its bytes depend on nothing but the counts: no ids,
// no times, and every name in sorted order.
import codec
import json { Json }
import sha256
import ./model { Model, Tally }

data LabelExport { label: Text, files: Int, tokens: Int, counts: Map<Text, Int> }
data ModelExport is Json { vocabulary_size: Int, labels: List<LabelExport> }

spec fn shows_tally(shown: LabelExport, tally: Tally) -> Bool {
  shown.files == tally.files
    and shown.tokens == tally.total
    and shown.counts.keys() == tally.counts.keys().sorted()
    and every token: Text { shown.counts.get(token) == tally.counts.get(token) }
}

// Says that `shown` has all of the model's counts and no others, with every name in sorted order.
spec fn shows_model(shown: ModelExport, model: Model) -> Bool {
  shown.vocabulary_size == model.vocabulary_size
    and shown.labels.map(each => each.label) == model.labels.keys().sorted()
    and every each in shown.labels {
      model.labels.get(each.label) is some(tally) and shows_tally(each, tally)
    }
}

// Says that an auditor who reads `text` as JSON finds the model's counts.
pub spec fn is_export_of(text: Str, model: Model) -> Bool {
  any shown: ModelExport { json.spells(text, shown) and shows_model(shown, model) }
}

pub fn export(model: Model) -> Text {
  claim is_export_of(result, model)

  labels = model.labels.keys().sorted().map(label => export_label(label, model.labels[label]))
  shown = ModelExport { vocabulary_size: model.vocabulary_size, labels }
  json.encode(shown)
}

fn export_label(label: Str, tally: Tally) -> LabelExport {
  claim result.label == label and shows_tally(result, tally)

  var counts = Map<Text, Int>()
  sorted = tally.counts.keys().sorted()
  for at, token in sorted {
    invariant counts.keys() == sorted[..at]
    invariant every other: Text {
      counts.get(other) == if sorted[..at].has(other) { tally.counts.get(other) } else { none }
    }

    prove not sorted[..at].has(token)
    counts[token] = tally.count_of(token)
  }

  LabelExport { label, files: tally.files, tokens: tally.total, counts }
}

pub fn fingerprint(exported: Str) -> Text { codec.hex(sha256.sha256(exported)) }
