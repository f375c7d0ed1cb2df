// Classifies each of a model's files as if the model had been trained without that file's text.
//
// Training again for each text would take far too long. But a model is only counts, so taking a
// text's own counts away from it gives the same scores.
import ./corpus { LabeledText }
import ./logarithm { Logarithms }
import ./model { Model, Tally, tally_of }
import ./token_index { TokenIndex, Use }

// A score, or the difference between two, in units of 1e-12. A file can be far longer than a
// message, so its score may not fit in a Logarithm.
pub type Units = i128

pub const units_in_one = 1_000_000_000_000

// `label` is a file's own, and `chosen` won by `lead`.
pub data Judged { label: Str, chosen: Str, lead: Units }

pub fn Judged.is_right(self) -> Bool { @chosen == @label }

// Returns an entry for each of `files`, which have to be those that `model` was trained on. Returns
// none if they all have one text, since nothing would be left to judge it by.
pub fn judge(model: Model, files: [LabeledText]) -> List<Judged>? {
  copies = labels_by_text(files)
  if copies.size < 2 { return none }

  index = TokenIndex(model)
  var logarithms = Logarithms(), winners = Map<Str, Winner>()
  for text, labels in copies {
    winners[text] = winner_of(scores_without(index, tally_of(text), labels, edit logarithms))
  }

  files.map(file => {
    winner = winners[file.text]
    Judged { label: file.label, chosen: winner.label, lead: winner.lead }
  })
}

// Gives each text the label of every file that has it.
fn labels_by_text(files: [LabeledText]) -> Map<Str, List<Str>> {
  var labels = Map<Str, List<Str>>()
  for file in files { labels.get_or_insert(file.text, []).push(file.label) }
  labels
}

data Score { label: Str, units: Units }

// Scores a text by what's left of the model, once a file of that text is taken from each of the
// labels in `left_out`. A label with no file left has no score.
fn scores_without(
  index: TokenIndex,
  text: Tally,
  left_out: [Str],
  edit logarithms: Logarithms,
) -> List<Score> {
  from index

  copies = index.labels.map(label => left_out.count(name => name == label.name))
  sums = sum_tokens(index, text, copies, edit logarithms)
  vocabulary_size = index.model.vocabulary_size - sums.lost_tokens
  all_files = logarithms.of(index.model.file_count() - left_out.size)
  var scores = List<Score>()
  for at, label in index.labels {
    files = label.tally.files - copies[at]
    if files <= 0 { continue }
    var units = sums.numerators[at] + (logarithms.of(files) - all_files).units
    if sums.known_tokens > 0 {
      denominator = label.tally.total - copies[at] * text.total + vocabulary_size
      units -= i128(sums.known_tokens) * logarithms.of(denominator).units
    }

    scores.push(Score { label: label.name, units })
  }

  scores
}

// Under one label, all of a text's probabilities have the same denominator. So only the logarithms
// of their numerators are added up token by token.
data TokenSums {
  numerators: List<Units>,  // for each label
  known_tokens: Int = 0,    // how many of the text's tokens are in another text, with repeats
  lost_tokens: Int = 0,     // how many different ones aren't, and so leave the vocabulary
}

// `copies` has each label's number of files with this text.
fn sum_tokens(
  index: TokenIndex,
  text: Tally,
  copies: [Int],
  edit logarithms: Logarithms,
) -> TokenSums {
  var sums = TokenSums { numerators: List.filled(copies.size, i128(0)) }
  for token, times in text.counts {
    if add_token(edit sums.numerators, index.uses[token], times, copies, edit logarithms) {
      sums.known_tokens += times
    } else {
      sums.lost_tokens += 1
    }
  }

  sums
}

// Adds a token that the text has this many `times`, and returns false if no other text has it. A
// label that doesn't have it adds ln(0 + 1), which is nothing.
fn add_token(
  edit numerators: List<Units>,
  uses: [Use],
  times: Int,
  copies: [Int],
  edit logarithms: Logarithms,
) -> Bool {
  var is_known = false
  for use in uses {
    left = use.count - copies[use.at] * times
    if left > 0 {
      numerators[use.at] += i128(times) * logarithms.of(left + 1).units
      is_known = true
    }
  }

  is_known
}

data Winner { label: Str, lead: Units }

// As in classifying, a tie goes to the name that sorts first.
fn winner_of(take scores: List<Score>) -> Winner {
  at = scores.find_min_by(score => (-score.units, score.label))
    else panic("another text's file is left, and has a label")

  best = scores.swap_remove(at)
  next = scores.max_by(score => score.units) else return Winner { label: best.label, lead: 0 }
  Winner { label: best.label, lead: best.units - next.units }
}
