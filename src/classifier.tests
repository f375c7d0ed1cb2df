import ./corpus { LabeledText }
import ./fixtures { labeled, trained_on }

fn to_float(value: Logarithm) -> F64 { F64(value.units) / 1e12 }

// This is example 13.1 in Manning, Raghavan and Schütze's Introduction to Information Retrieval.
test "a textbook's example gets the textbook's probabilities" {
  trained = trained_on(labeled([
    ("china", "Chinese Beijing Chinese"),
    ("china", "Chinese Chinese Shanghai"),
    ("china", "Chinese Macao"),
    ("other", "Tokyo Japan Chinese"),
  ]))

  verdict = classify(trained, "Chinese Chinese Chinese Tokyo Japan, unheard of")
  expect verdict.label == "china" and verdict.known_tokens == 5
  china = 3.0 / 4.0 * (3.0 / 7.0).powi(3) * (1.0 / 14.0).powi(2)
  other = 1.0 / 4.0 * (2.0 / 9.0).powi(5)
  expect (to_float(verdict.scores[0].score) - china.ln()).abs() < 1e-10
  expect (to_float(verdict.scores[1].score) - other.ln()).abs() < 1e-10
}

test "a tie between different factors goes to the first name" {
  // For "x y", one label has 2/9 * 3/9, and the other has 1/9 * 6/9.
  (one, other) = ("x y y z z z", "y y y y y z")
  (first, second) = each(("a", "b"), ("b", "a"))
  verdict = classify(trained_on(labeled([(first, one), (second, other)])), "x y")
  expect verdict.scores[0].score == verdict.scores[1].score and verdict.label == "a"
}

test "with no token to go by, the label with the most files wins" {
  expect classify(trained_on(labeled([("a", "x"), ("b", "y"), ("b", "y")])), "new words").label
    == "b"
  expect classify(trained_on(labeled([("b", ""), ("a", "!")])), "anything").label == "a"
  expect classify(trained_on(labeled([("only", "x")])), "x x").scores
    == [Score { label: "only", score: 0 }]
}

test "the longest message of the least likely token has a score" {
  trained = trained_on(labeled([("a", "x ".repeat(1_000_000)), ("b", "y")]))
  expect classify(trained, "y ".repeat(125_000)).label == "b"
}

// Few labels and words make ties common.
type Category = billing | bug | spam
type Word = app | free | pay | win
type Words = List<Word> where it.size <= 6
type Files = List<(Category, Words)> where 1 <= it.size <= 8

fn sentence(words: [Word]) -> Text { words.map(word => word.name).join(" ") }

// Returns the probability of a label and a message as an exact fraction, using no logarithms.
fn plain_probability(files: Files, category: Category, message: Words) -> (i128, i128) {
  vocabulary = Word.all.filter(word => files.any(file => file.1.has(word)))
  own_files = files.filter(file => file.0 == category)
  var above = i128(own_files.size), below = i128(files.size)
  for word in message {
    if not vocabulary.has(word) { continue }
    above *= i128(own_files.sum(file => file.1.count(other => other == word)) + 1)
    below *= i128(own_files.sum(file => file.1.size) + vocabulary.size)
  }

  (above, below)
}

test "labels and scores match exact fractions" (files: Files, message: Words) {
  texts = files.map(file => LabeledText { label: file.0.name, text: sentence(file.1) })
  verdict = classify(trained_on(texts), sentence(message))

  var best = "", best_above = i128(0), best_below = i128(1)
  for category in Category.all {
    (above, below) = plain_probability(files, category, message)
    if above == 0 { continue }
    scored = verdict.scores.first_where(it => it.label == category.name) else panic("it has a file")
    expect (to_float(scored.score) - (F64(above) / F64(below)).ln()).abs() < 1e-9
    if above * best_below > best_above * below {
      best = category.name
      best_above = above
      best_below = below
    }
  }

  expect verdict.label == best
}
