fn file(label: Str, text: Str) -> LabeledText { LabeledText { label, text } }

test "each label's tokens are counted across its files" {
  files = [
    file("bug", "App crash, crash!"),
    file("spam", "win app"),
    file("bug", "CRASH"),
    file("empty", "?"),
  ]
  model = train(files, 100) else panic("it has four counts")
  expect model.labels.keys() == ["bug", "empty", "spam"] and model.vocabulary_size == 3
  expect model.labels["bug"]
    == Tally { files: 2, total: 4, counts: Map.of_pairs([("app", 1), ("crash", 3)]) }
  expect model.labels["empty"] == Tally { files: 1 }
}

test "a model may have just as many counts as the limit" {
  files = [file("bug", "a b a"), file("bug", "b"), file("spam", "a")]
  expect train(files, 3) is not none
  expect train(files, 2) is none
}

test "the vocabulary has each token once, whichever labels have it" (files: List<LabeledText>) {
  model = train(files, Int.max_value()) else panic("there's no limit")
  var all_tokens =
    files.map(each_file => tokens.spaced(each_file.text)).join("").words().list().sorted()
  all_tokens.dedup()
  expect model.vocabulary_size == all_tokens.size
}
