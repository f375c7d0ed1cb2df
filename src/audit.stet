// A model in the form that auditors compare. Its bytes depend on nothing but the counts: no ids,
// no times, and every name in sorted order.
import codec
import json { Json }
import sha256
import ./model { Model, Tally }

data LabelExport { label: Text, files: Int, tokens: Int, counts: Map<Text, Int> }
data ModelExport is Json { vocabulary_size: Int, labels: List<LabelExport> }

pub fn export(model: Model) -> Text {
  labels = model.labels.keys().sorted().map(label => export_label(label, model.labels[label]))
  json.encode(ModelExport { vocabulary_size: model.vocabulary_size, labels })
}

fn export_label(label: Str, tally: Tally) -> LabelExport {
  var counts = Map<Text, Int>()
  for token in tally.counts.keys().sorted() { counts[token] = tally.count_of(token) }
  LabelExport { label, files: tally.files, tokens: tally.total, counts }
}

pub fn fingerprint(exported: Str) -> Text { codec.hex(sha256.sha256(exported)) }
