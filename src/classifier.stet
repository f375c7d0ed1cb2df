// Scores a message against a model, and picks its label.
part proofs/classifier

import json { Json }
import ./logarithm { Denominator, ln, Logarithm, LogProbability }
import ./model { has_token, Model, Tally }
import ./tokens

// One label's probabilities for tokens, with add-one smoothing.
pub type Smoothed { tally: read Tally, denominator: Denominator }
  claim @tally.total < @denominator.size

// The model has to have a token, or there's nothing to give a probability to.
pub fn smoothed(model: Model, label: Str) -> Smoothed {
  require model.vocabulary_size >= 1, model.labels.has(label)

  claim never panics
  claim identical(result.tally, model.labels[label])
  claim result.denominator.size == model.labels[label].total + model.vocabulary_size

  tally = model.labels[label]
  Smoothed { tally, denominator: Denominator(tally.total + model.vocabulary_size) }
}

// Returns ln((the token's count + 1) / (the label's total + the vocabulary's size)).
pub fn Smoothed.log_probability(self, token: Str) -> LogProbability {
  // Any token at all has one, which its type says is finite and at most zero.
  claim never panics
  claim result.units == log_ratio(@tally.count_of(token) + 1, @denominator.size)

  @denominator.log_probability(@tally.count_of(token) + 1)
}

// A token subtracts under 22 from a score, so this many can't overflow one.
const max_tokens = 400_000

// No text has more tokens than bytes.
pub type Message = Text where it.size <= 250_000

pub data Score { label: Text, score: LogProbability }

// `known_tokens` is how many of the message's tokens the model has seen. The rest are ignored.
pub data Verdict is Json { label: Text, known_tokens: Int, scores: List<Score> }

// ln(above / below), in units of 1e-12.
spec fn log_ratio(above: Int, below: Int) -> Int {
  if 1 <= above <= below <= logarithm.max_count { ln(above).units - ln(below).units } else { 0 }
}

// What one token of a message adds to a label's score.
pub spec fn weight(model: Model, tally: Tally, token: Str) -> Int {
  log_ratio(tally.count_of(token) + 1, tally.total + model.vocabulary_size)
}

// The naive Bayes score, taking one token at a time.
pub spec fn plain_score(model: Model, tally: Tally, message: [Str]) -> Int {
  log_ratio(tally.files, model.labels.values().sum(each => each.files))
    + message.sum(token => if has_token(model.labels, token) {
      weight(model, tally, token)
    } else {
      0
    })
}

// Says that every label has its own score, once, and that nothing else is scored.
pub spec fn are_scores_of(scores: [Score], model: Model, message: [Str]) -> Bool {
  (every name: Text {
    scores.count(scored => scored.label == name) == if model.labels.has(name) { 1 } else { 0 }
  }) and every scored in scores { is_score_of(scored, model, message) }
}

spec fn is_score_of(scored: Score, model: Model, message: [Str]) -> Bool {
  model.labels.get(scored.label) is some(tally)
    and scored.score.units == plain_score(model, tally, message)
}

// Says that `label` has the highest score, and the first name of those that do.
pub spec fn is_winner(label: Str, scores: [Score]) -> Bool {
  any chosen in scores {
    chosen.label == label and every other in scores {
      other.score < chosen.score or (other.score == chosen.score and chosen.label <= other.label)
    }
  }
}

pub spec fn is_best_first(scores: [Score]) -> Bool {
  every at in 1..scores.size { scores[at - 1].score >= scores[at].score }
}

pub fn classify(model: Model, message: Message) -> Verdict {
  require model.labels.size >= 1

  claim are_scores_of(result.scores, model, tokens.spaced(message).words().list())
  claim is_winner(result.label, result.scores) and is_best_first(result.scores)

  classify_tokens(model, tokens.spaced(message).words().list())
}

fn classify_tokens(model: Model, message: [Str]) -> Verdict {
  require model.labels.size >= 1, message.size <= max_tokens

  // No logarithm, sum or test of a LogProbability can fail, so a message always gets a label.
  claim never panics
  claim are_scores_of(result.scores, model, message)
  claim is_winner(result.label, result.scores) and is_best_first(result.scores)
  claim result.known_tokens == message.count(token => has_token(model.labels, token))

  known = known_tokens(model, message)
  all_files = Denominator(model.file_count())
  var scores = List<Score>()
  for label, _ in model.labels {
    invariant every name: Text {
      scores.count(scored => scored.label == name)
        == if model.labels.has(name) and not _rest.has(name) { 1 } else { 0 }
    }

    invariant every scored in scores { is_score_of(scored, model, message) }
    invariant scores.size + _rest.size() == model.labels.size

    prior = all_files.log_probability(model.labels[label].files)
    proof likelihood_is_plain(model, model.labels[label], known, message)
    scores.push(Score { label, score: prior + log_likelihood(model, label, known) })
  }

  proof sum_by_counts(known.entry_list(), message, _ => 1)
  prove every count in known.values() { count >= 1 }
  scores.sort_with((a, b) => a.score > b.score or (a.score == b.score and a.label < b.label))
  Verdict { label: scores[0].label, known_tokens: known.values().sum(), scores }
}

spec fn are_known_counts(known: Map<Text, Int>, model: Model, message: [Str]) -> Bool {
  (every token, count in known { count == message.count(each => each == token) and count >= 1 })
    and every token: Text {
      known.has(token) == (message.has(token) and has_token(model.labels, token))
    }
}

// Counts the message's tokens that are in the model's vocabulary.
fn known_tokens(model: Model, message: [Str]) -> Map<Text, Int> {
  require message.size <= max_tokens

  claim never panics
  claim are_known_counts(result, model, message)
  claim result.values().sum() <= message.size

  var counts = Map<Text, Int>()
  for at, token in message {
    invariant every other: Text {
      (counts.get(other) else 0) == message[..at].count(each => each == other)
    }

    invariant every _, count in counts { count >= 1 }
    invariant counts.values().sum() == at and counts.size <= at

    counts.get_or_insert(token, 0) += 1
  }

  counts.retain((token, _) => model.labels.any((_, tally) => tally.counts.has(token)))
  counts
}

fn log_likelihood(model: Model, label: Str, known: Map<Text, Int>) -> LogProbability {
  proved require model.labels.has(label), known.is_empty() or model.vocabulary_size >= 1
  proved require known.values().sum() <= max_tokens, every _, count in known { count >= 1 }

  claim never panics
  claim result.units
    == known.entry_list().sum(entry => entry.value * weight(model, model.labels[label], entry.key))
  claim result.units >= -22_000_000_000_000 * max_tokens

  if known.is_empty() { return 0 }
  probabilities = smoothed(model, label)
  var sum: Logarithm = 0
  spec var added = 0
  for token, count in known {
    invariant added + _rest.entry_list().sum(entry => entry.value) == known.values().sum()
    invariant 0 <= added <= max_tokens and -22_000_000_000_000 * added <= sum.units <= 0

    log_probability = probabilities.log_probability(token)
    prove 1 <= count <= max_tokens - added
    prove -22_000_000_000_000 <= log_probability.units
    proof mul_monotonic(-22_000_000_000_000, log_probability.units, count)
    proof mul_monotonic(log_probability.units, 0, count)
    sum += log_probability * count
    spec added += count
  }

  sum
}
