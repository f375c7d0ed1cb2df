import random
import ./fixtures { labeled, trained_on }

fn in_one_batch(count: Size) -> List<Place> {
  List.filled_by(count, at => Place { batch: "b", file: at + 1 })
}

fn report_on(files: [LabeledText]) -> Report? {
  build(trained_on(files), files, in_one_batch(files.size))
}

fn mistake(file: Int, chosen: Str, lead: Units) -> Mistake {
  Mistake { place: Place { batch: "b", file }, chosen, lead }
}

test "a text's copies are all left out, and each is counted" {
  report = report_on(labeled([
    ("bug", "free cash"),
    ("spam", "free cash"),
    ("spam", "free cash"),
    ("bug", "app crash"),
    ("bug", "App crash"),
    ("spam", "win now"),
  ])) else panic("there are four texts")

  expect report.summary.files == 6 and report.summary.right == 3
  expect report.summary.labels == [
    LabelResult { label: "bug", files: 3, right: 3, chosen: 6 },
    LabelResult { label: "spam", files: 3, right: 0, chosen: 0 },
  ]

  expect report.summary.confusions == [Confusion { label: "spam", chosen: "bug", files: 3 }]
  expect report.summary.leads[0] == LeadResult { at_least: 1, files: 2, right: 2 }
  expect report.mistakes == [
    mistake(2, "bug", 693_147_180_560),
    mistake(3, "bug", 693_147_180_560),
    mistake(6, "bug", 405_465_108_108),
  ]
}

test "a label's only file goes to another label" {
  report = report_on(labeled([("bug", "a"), ("billing", "b")])) else panic("there are two texts")
  expect report.mistakes == [mistake(1, "billing", 0), mistake(2, "bug", 0)]
}

test "a lead that's just at a step counts toward it" {
  leads: List<Units> = [999_999_999_999, 1_000_000_000_000, 5_000_000_000_000, 10_000_000_000_000]
  judged = leads.map(lead => Judged { label: "a", chosen: "a", lead })
  expect summarize(["a"], judged).leads.map(step => (step.at_least, step.files))
    == [(1, 3), (2, 2), (5, 2), (10, 1)]
}

test "confusions go by their count, then their label, and then the chosen one" {
  pairs: List<(Str, Str)> = [("b", "a"), ("a", "c"), ("c", "b"), ("a", "b"), ("c", "b"), ("a", "a")]
  judged = pairs.map(((label, chosen)) => Judged { label, chosen, lead: 0 })
  expect commonest_confusions(judged).map(it => "{it.label}{it.chosen}{it.files}")
    == ["cb2", "ab1", "ac1", "ba1"]
}

test "the worst 1,000 mistakes are kept, wherever they are" {
  judged = List.filled_by(1_200, at => Judged { label: "a", chosen: "b", lead: at })
  expect worst_mistakes(judged, in_one_batch(1_200))
    == List.filled_by(1_000, at => mistake(1_200 - at, "b", 1_199 - at))
}

// Few labels and words make copies and ties common.
type Category = billing | bug | spam
type Word = app | free | pay
type Words = List<Word> where it.size <= 4
type Files = List<(Category, Words)> where 1 <= it.size <= 12

test "each file is counted once, and their order makes no difference" (drawn: Files, seed: u64) {
  files = drawn.map(((category, words)) => {
    LabeledText { label: category.name, text: words.map(word => word.name).join(" ") }
  })

  var shuffled = copy files, rng = random.new(seed)
  rng.shuffle(edit shuffled)
  (report, reordered) = (report_on(files), report_on(shuffled))
  expect report.map(it => json.encode(it.summary)) == reordered.map(it => json.encode(it.summary))

  Report { summary, mistakes } = report else return
  expect summary.files == files.size
  expect summary.labels.sum(label => label.files) == files.size
  expect summary.labels.sum(label => label.chosen) == files.size
  expect summary.labels.sum(label => label.right) == summary.right
  expect summary.confusions.sum(kind => kind.files) == files.size - summary.right
  expect mistakes.size == files.size - summary.right
}

test "a model's files and tokens, times its labels, may come to 250 million" {
  var files = List.filled_by(500, at => LabeledText { label: "l{at}", text: "" })
  files[0].text = "a ".repeat(499_500)
  expect not is_too_large(trained_on(files))
  expect is_too_large(trained_on(files + labeled([("l1", "")])))
  files[1].text = "a"
  expect is_too_large(trained_on(files))
}
