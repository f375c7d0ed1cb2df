// Classifies each of a model's files as if the model had been trained without that file's text.
//
// Training again for each text would take far too long. But a model is only counts, so taking a
// text's own counts away from it gives the same scores.
part proofs/judging

import ./classifier
import ./corpus { LabeledText }
import ./logarithm { ln, Logarithms, max_count }
import ./model {
  copies_under, every_file_has_a_label, has_token, is_less_copies, is_model_of, is_tally_of, Model,
  Tally, tallies_without, tally_counts_words, tally_of, vocabulary_without, without_text,
}
import ./token_index { are_uses_of, TokenIndex, Use }
import ./tokens

// A score, or the difference between two, in units of 1e-12. A file can be far longer than a
// message, so its score may not fit in a Logarithm.
pub type Units = i128

pub const units_in_one = 1_000_000_000_000

// `label` is a file's own, and `chosen` won by `lead`.
pub data Judged { label: Str, chosen: Str, lead: Units }

pub fn Judged.is_right(self) -> Bool { @chosen == @label }

// Returns an entry for each of `files`, which have to be those that `model` was trained on. Returns
// none if they all have one text, since nothing would be left to judge it by.
pub fn judge(model: Model, files: [LabeledText]) -> List<Judged>? {
  claim (result is none) == have_one_text(files)
  claim if result is some(judged) { are_judged_from(judged, model, files) }

  copies = labels_by_text(files)
  proof one_key_means_one_text(copies, files)
  if copies.size < 2 { return none }

  index = TokenIndex(model)
  var logarithms = Logarithms(), winners = Map<Str, Winner>()
  for text, labels in copies {
    invariant every other, _ in copies { _rest.has(other) or winners.has(other) }
    invariant every other, winner in winners {
      wins_without(winner.label, winner.lead, model, files, other)
    }

    winners[text] = winner_of(scores_without(index, tally_of(text), labels, edit logarithms))
  }

  files.map(file => {
    winner = winners[file.text]
    Judged { label: file.label, chosen: winner.label, lead: winner.lead }
  })
}

// Says that `chosen` has the model's best score for this text, and the first name of those that do,
// and that the next best is `lead` lower. These are the scores that `classify` is proved to give.
spec fn is_verdict(chosen: Str, lead: Int, model: Model, text: Str) -> Bool {
  model.labels.has(chosen)
    and (every other, _ in model.labels {
      gap = plain_score(model, chosen, text) - plain_score(model, other, text)
      other == chosen or (gap >= lead and (gap > 0 or (gap == 0 and chosen < other)))
    })
    and if any other, _ in model.labels { other != chosen } {
      any next, _ in model.labels {
        next != chosen and plain_score(model, chosen, text) - plain_score(model, next, text) == lead
      }
    } else {
      lead == 0
    }
}

spec fn plain_score(model: Model, label: Str, text: Str) -> Int {
  classifier.plain_score(model, model.tally(label), tokens.spaced(text).words().list())
}

// `rest` is what training without the file's text gives, since `train` claims `is_model_of`.
pub proof fn judging_is_like_training_again(
  model: Model,
  rest: Model,
  files: List<LabeledText>,
  at: Size,
) {
  require at < files.size
  require is_model_of(model, files), is_model_of(rest, without_text(files, files[at].text))

  text = files[at].text
  claim if judge(model, files) is some(judged) {
    is_verdict(judged[at].chosen, judged[at].lead, rest, text)
  }

  // If the file is short enough to be a message, that's just what classifying it says.
  claim if judge(model, files) is some(judged)
      and text.size <= 250_000
      and rest.labels.size >= 1
      and classifier.classify(rest, text) returns verdict {
    judged[at].chosen == verdict.label and judged[at].lead == lead_in(verdict.scores)
  }

  if judge(model, files) is some(judged) {
    winner_is_the_same(judged[at].chosen, judged[at].lead, model, rest, files, text)
    if text.size <= 250_000
        and rest.labels.size >= 1
        and classifier.classify(rest, text) returns verdict {
      verdict_is_unique(
        judged[at].chosen,
        judged[at].lead,
        rest,
        text,
        verdict.label,
        verdict.scores,
      )
    }
  }
}

spec fn lead_in(scores: [classifier.Score]) -> Int {
  if scores.size >= 2 { scores[0].score.units - scores[1].score.units } else { 0 }
}

// Gives each text the label of every file that has it.
fn labels_by_text(files: [LabeledText]) -> Map<Str, List<Str>> {
  claim every text: Text {
    result.has(text) == files.any(file => file.text == text)
      and (result.get(text) else []) == labels_of(files, text)
  }

  var labels = Map<Str, List<Str>>()
  for at, file in files {
    invariant every text: Text {
      labels.has(text) == files[..at].any(other => other.text == text)
        and (labels.get(text) else []) == labels_of(files[..at], text)
    }

    labels.get_or_insert(file.text, []).push(file.label)
  }

  labels
}

data Score { label: Str, units: Units }

// Scores a text by what's left of the model, once a file of that text is taken from each of the
// labels in `left_out`. A label with no file left has no score.
fn scores_without(
  index: TokenIndex,
  text: Tally,
  left_out: [Str],
  edit logarithms: Logarithms,
) -> List<Score> {
  from index

  claim are_scores_without(result, index.model, text, left_out)

  copies = index.labels.map(label => left_out.count(name => name == label.name))
  sums = sum_tokens(index, text, copies, edit logarithms)
  proof sums_by_name(index, text, left_out, copies)
  vocabulary_size = index.model.vocabulary_size - sums.lost_tokens
  all_files = logarithms.of(index.model.file_count() - left_out.size)
  var scores = List<Score>()
  for at, label in index.labels {
    invariant scores.all_distinct(score => score.label)
    invariant every score in scores {
      has_files_left(index.model, left_out, score.label)
        and score.units == score_without(index.model, text, left_out, score.label)
        and index.labels[..at].any(done => done.name == score.label)
    }

    invariant every done in index.labels[..at] {
      if has_files_left(index.model, left_out, done.name) {
        scores.any(score => score.label == done.name)
      }
    }

    files = label.tally.files - copies[at]
    if files <= 0 { continue }
    var units = sums.numerators[at] + (logarithms.of(files) - all_files).units
    if sums.known_tokens > 0 {
      denominator = label.tally.total - copies[at] * text.total + vocabulary_size
      units -= i128(sums.known_tokens) * logarithms.of(denominator).units
    }

    prove copies[at] == copies_in(left_out, label.name)
    prove units == score_without(index.model, text, left_out, label.name)
    scores.push(Score { label: label.name, units })
  }

  scores
}

// Under one label, all of a text's probabilities have the same denominator. So only the logarithms
// of their numerators are added up token by token.
data TokenSums {
  numerators: List<Units>,  // for each label
  known_tokens: Int = 0,    // how many of the text's tokens are in another text, with repeats
  lost_tokens: Int = 0,     // how many different ones aren't, and so leave the vocabulary
}

// `copies` has each label's number of files with this text.
fn sum_tokens(
  index: TokenIndex,
  text: Tally,
  copies: [Int],
  edit logarithms: Logarithms,
) -> TokenSums {
  proved require copies.size == index.labels.size, every count in copies { count >= 0 }

  claim are_sums_of(result, index, copies, text.counts.entry_list())

  var sums = TokenSums { numerators: List.filled(copies.size, i128(0)) }
  spec var done = List<MapEntry<Text, Int>>()
  for token, times in text.counts {
    invariant done + _rest.entry_list() == text.counts.entry_list()
    invariant are_sums_of(sums, index, copies, done)

    proof token_adds(index, copies, MapEntry { key: token, value: times })
    spec done += [MapEntry { key: token, value: times }]
    if add_token(edit sums.numerators, index.uses[token], times, copies, edit logarithms) {
      sums.known_tokens += times
    } else {
      sums.lost_tokens += 1
    }
  }

  sums
}

// Adds a token that the text has this many `times`, and returns false if no other text has it. A
// label that doesn't have it adds ln(0 + 1), which is nothing.
fn add_token(
  edit numerators: List<Units>,
  uses: [Use],
  times: Int,
  copies: [Int],
  edit logarithms: Logarithms,
) -> Bool {
  proved require uses.all_distinct(use => use.at)

  claim result == uses.any(use => left_of(use, copies, times) > 0)
  claim numerators.size == old numerators.size
  claim every at, sum in numerators { sum == (old numerators)[at] + added(uses, copies, times, at) }

  var is_known = false
  for done, use in uses {
    invariant every at, sum in numerators {
      sum == (old numerators)[at] + added(uses[..done], copies, times, at)
    }

    left = use.count - copies[use.at] * times
    if left > 0 {
      numerators[use.at] += i128(times) * logarithms.of(left + 1).units
      is_known = true
    }
  }

  is_known
}

data Winner { label: Str, lead: Units }

// As in classifying, a tie goes to the name that sorts first.
fn winner_of(take scores: List<Score>) -> Winner {
  proved require scores.all_distinct(score => score.label)

  claim is_winner(result.label, result.lead, old scores)

  at = scores.find_min_by(score => (-score.units, score.label))
    else panic("another text's file is left, and has a label")

  best = scores.swap_remove(at)
  next = scores.max_by(score => score.units) else return Winner { label: best.label, lead: 0 }
  Winner { label: best.label, lead: best.units - next.units }
}
