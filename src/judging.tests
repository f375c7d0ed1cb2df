import ./classifier
import ./fixtures { labeled, trained_on }
import ./logarithm { ln }

// Returns each file's chosen label and lead.
fn judgments(files: [LabeledText]) -> List<(Text, Units)>? {
  trained = trained_on(files)
  judged = try judge(trained, files)
  expect judged.map(file => file.label) == files.map(file => file.label[..])
  judged.map(file => (copy file.chosen, file.lead))
}

// The slow way: train without the file's text, and classify it.
fn by_training_again(files: [LabeledText]) -> List<(Text, Units)>? {
  var found = List<(Text, Units)>()
  for file in files {
    others = files.filter(other => other.text != file.text)
    if others.is_empty() { return none }
    verdict = classifier.classify(trained_on(others), file.text)
    lead = if verdict.scores is [best, next, ..] { (best.score - next.score).units } else { 0 }
    found.push((verdict.label, lead))
  }

  found
}

// Few labels and words make copies and ties common. `App` is another text with the same token.
type Category = billing | bug | spam

table Word  | text: Str {
  app       | "app"
  upper_app | "App"
  free      | "free"
  pay       | "pay"
  no_token  | "?"
}

type Words = List<Word> where it.size <= 4
type Files = List<(Category, Words)> where 1 <= it.size <= 10

test "each file is judged as it would be by training again" (drawn: Files) {
  files = drawn.map(((category, words)) => {
    LabeledText { label: category.name, text: words.map(word => word.text).join(" ") }
  })

  expect judgments(files) == by_training_again(files)
}

test "so is any text, under any label" (files: List<LabeledText>, first: LabeledText) {
  expect judgments(files + [first]) == by_training_again(files + [first])
}

test "so is every choice of four short files" {
  texts: List<Str> = ["", "a", "a a", "a b", "b c"]
  choices = texts.flat_map(text => labeled([("x", text), ("y", text)]))
  for a in choices {
    for b in choices {
      for c in choices {
        files = [a, b, c, LabeledText { label: "w", text: "a b" }]
        expect judgments(files) == by_training_again(files)
      }
    }
  }
}

test "copies can't vouch for each other, whatever their labels" {
  files =
    labeled([("bug", "free cash"), ("spam", "free cash"), ("spam", "free cash"), ("bug", "a")])
  expect judgments(files) is some([("bug", 0), ("bug", 0), ("bug", 0), ("spam", 693_147_180_560)])
}

test "files that all have one text can't be judged" {
  expect judgments(labeled([("bug", "a")])) is none
  expect judgments(labeled([("bug", "a"), ("billing", "a")])) is none
}

test "a file is judged whole, even if its lead is too large for a Logarithm" {
  set_time_limit(120s)
  long = "x ".repeat(1_000_000)
  files = labeled([("a", "x"), ("b", long.replace("x", "y")), ("b", long)])

  // Each x is 2/3 likely under `a`, and 1/1,000,002 under `b`.
  lead = i128(1_000_000) * (ln(2) - ln(3) + ln(1_000_002)).units
  expect lead > Int.max_value()
  expect judgments(files)?.last() == ("a", lead)
}
