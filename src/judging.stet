// Classifies each of a model's files as if the model had been trained without that file's text.
//
// Training again for each text would take far too long. But a model is only counts, so taking a
// text's own counts away from it gives the same scores.
import ./corpus { LabeledText }
import ./logarithm { Logarithms }
import ./model { Model, Tally, tally_of }

// A score, or the difference between two, in units of 1e-12. A file can be far longer than a
// message, so its score may not fit in a Logarithm.
pub type Units = i128

pub const units_in_one = 1_000_000_000_000

// `label` is a file's own, and `chosen` won by `lead`.
pub data Judged { label: Str, chosen: Str, lead: Units }

pub fn Judged.is_right(self) -> Bool { @chosen == @label }

// Returns an entry for each of `files`, which have to be those that `model` was trained on. Returns
// none if they all have one text, since nothing would be left to judge it by.
pub fn judge(model: Model, files: [LabeledText]) -> List<Judged>? {
  copies = labels_by_text(files)
  if copies.size < 2 { return none }

  var logarithms = Logarithms(), winners = Map<Str, Winner>()
  for text, labels in copies {
    winners[text] = winner_of(scores_without(model, tally_of(text), labels, edit logarithms))
  }

  files.map(file => {
    winner = winners[file.text]
    Judged { label: file.label, chosen: winner.label, lead: winner.lead }
  })
}

// Gives each text the label of every file that has it.
fn labels_by_text(files: [LabeledText]) -> Map<Str, List<Str>> {
  var labels = Map<Str, List<Str>>()
  for file in files { labels.get_or_insert(file.text, []).push(file.label) }
  labels
}

// One of the model's labels, `copies` of whose files have the text that's left out.
data Remainder { label: Str, tally: read Tally, copies: Int }

// What's left of the label's count of a token, which the text has this many `times`.
fn Remainder.count_of(self, token: Str, times: Int) -> Int {
  @tally.count_of(token) - @copies * times
}

// Returns the labels that still have a file, once one is taken away for each of `left_out`.
fn remainders(model: Model, left_out: [Str]) -> List<Remainder> {
  from model

  var kept = List<Remainder>()
  for label, tally in model.labels {
    copies = left_out.count(other => other == label)
    if tally.files > copies { kept.push(Remainder { label, tally, copies }) }
  }

  kept
}

data Score { label: Str, units: Units }

// Scores a text by what's left of the model, once a file of that text is taken from each of the
// labels in `left_out`.
fn scores_without(
  model: Model,
  text: Tally,
  left_out: [Str],
  edit logarithms: Logarithms,
) -> List<Score> {
  from model

  labels = remainders(model, left_out)
  known = text.counts.entry_list().filter(entry => {
    labels.any(left => left.count_of(entry.key, entry.value) > 0)
  })

  vocabulary_size = model.vocabulary_size - (text.counts.size - known.size)
  all_files = logarithms.of(model.file_count() - left_out.size)
  var scores = List<Score>()
  for left in labels {
    prior = logarithms.of(left.tally.files - left.copies) - all_files
    denominator = left.tally.total - left.copies * text.total + vocabulary_size
    likelihood = log_likelihood(left, known, denominator, edit logarithms)
    scores.push(Score { label: left.label, units: likelihood + prior.units })
  }

  scores
}

fn log_likelihood(
  left: Remainder,
  known: [MapEntry<Text, Int>],
  denominator: Int,
  edit logarithms: Logarithms,
) -> Units {
  if known.is_empty() { return 0 }
  below = logarithms.of(denominator)
  var sum: Units = 0
  for entry in known {
    above = logarithms.of(left.count_of(entry.key, entry.value) + 1)
    sum += i128(entry.value) * (above - below).units
  }

  sum
}

data Winner { label: Str, lead: Units }

// As in classifying, a tie goes to the name that sorts first.
fn winner_of(take scores: List<Score>) -> Winner {
  at = scores.find_min_by(score => (-score.units, score.label))
    else panic("another text's file is left, and has a label")

  best = scores.swap_remove(at)
  next = scores.max_by(score => score.units) else return Winner { label: best.label, lead: 0 }
  Winner { label: best.label, lead: best.units - next.units }
}
