// The table of each label's most frequent tokens.
import csv
import ./classifier
import ./model { Model, Tally }

data Counted { token: Str, count: Int }

// Tokens with the same count are in sorted order, so equal models have equal tables.
fn most_frequent(tally: Tally, limit: Size) -> List<Counted> {
  var ranked = List<Counted>()
  for token, count in tally.counts { ranked.push(Counted { token, count }) }
  ranked.sort_by(row => (-row.count, row.token))
  ranked.truncate(limit)
  ranked
}

// Each of `labels` has to be one of the model's.
pub fn sheet(model: Model, labels: [Text], limit: Size) -> csv.Writer {
  var rows = csv.Writer.for_people(',', [:words, :general, :words])
  rows.write_row(["label", "rank", "token", "count", "log_probability"])
  for label in labels {
    tally = model.labels[label]
    if tally.counts.is_empty() { continue }
    probabilities = classifier.smoothed(model, label)
    for at, row in most_frequent(tally, limit) {
      log_probability = probabilities.log_probability(row.token)
      rows.write_row([label, "{at + 1}", row.token, "{row.count}", "{log_probability}"])
    }
  }

  rows
}
