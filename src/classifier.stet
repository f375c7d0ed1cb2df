// Scores a message against a model, and picks its label.
import json { Json }
import ./logarithm { Denominator, Logarithm, LogProbability }
import ./model { Model, Tally }
import ./tokens

// One label's probabilities for tokens, with add-one smoothing.
pub type Smoothed { tally: read Tally, denominator: Denominator }
  claim @tally.total < @denominator.size

// The model has to have a token, or there's nothing to give a probability to.
pub fn smoothed(model: Model, label: Str) -> Smoothed {
  require model.vocabulary_size >= 1, model.labels.has(label)

  claim never panics

  tally = model.labels[label]
  Smoothed { tally, denominator: Denominator(tally.total + model.vocabulary_size) }
}

// Returns ln((the token's count + 1) / (the label's total + the vocabulary's size)).
pub fn Smoothed.log_probability(self, token: Str) -> LogProbability {
  // Any token at all has one, which its type says is finite and at most zero.
  claim never panics

  @denominator.log_probability(@tally.count_of(token) + 1)
}

// A token takes two bytes with its separator, and subtracts under 21 from a score. So a message of
// this size can't overflow one.
pub type Message = Text where it.size <= 250_000

pub data Score { label: Text, score: LogProbability }

// `known_tokens` is how many of the message's tokens the model has seen. The rest are ignored.
pub data Verdict is Json { label: Text, known_tokens: Int, scores: List<Score> }

pub fn classify(model: Model, message: Message) -> Verdict {
  require model.labels.size >= 1

  // Every label is scored, and nothing else is.
  claim every name, _ in model.labels { result.scores.any(scored => scored.label == name) }
  claim every scored in result.scores { model.labels.has(scored.label) }

  // The chosen label has the highest score, and the first name of those that do.
  claim any chosen in result.scores {
    chosen.label == result.label and every other in result.scores {
      other.score < chosen.score or (other.score == chosen.score and chosen.label <= other.label)
    }
  }

  known = known_tokens(model, message)
  all_files = Denominator(model.labels.map((_, tally) => tally.files).sum())
  var scores = model.labels.map((label, tally) => {
    prior = all_files.log_probability(tally.files)
    Score { label, score: prior + log_likelihood(model, label, known) }
  })

  scores.sort_with((a, b) => a.score > b.score or (a.score == b.score and a.label < b.label))
  Verdict { label: scores[0].label, known_tokens: known.values().sum(), scores }
}

// Counts the message's tokens that are in the model's vocabulary.
fn known_tokens(model: Model, message: Str) -> Map<Text, Int> {
  var counts = Map<Text, Int>()
  for token in tokens.spaced(message).words() { counts.get_or_insert(token, 0) += 1 }
  counts.retain((token, _) => model.labels.any((_, tally) => tally.counts.has(token)))
  counts
}

fn log_likelihood(model: Model, label: Str, known: Map<Text, Int>) -> LogProbability {
  if known.is_empty() { return 0 }
  probabilities = smoothed(model, label)
  var sum: Logarithm = 0
  for token, count in known { sum += probabilities.log_probability(token) * count }
  sum
}
