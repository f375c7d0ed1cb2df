import ./fixtures { labeled, trained_on }

test "each label's tokens are counted across its files" {
  files =
    labeled([("bug", "App crash, crash!"), ("spam", "win app"), ("bug", "CRASH"), ("empty", "?")])
  model = train(files, 100) else panic("it has four counts")
  expect model.labels.keys() == ["bug", "empty", "spam"] and model.vocabulary_size == 3
  expect model.labels["bug"]
    == Tally { files: 2, total: 4, counts: Map.of_pairs([("app", 1), ("crash", 3)]) }
  expect model.labels["empty"] == Tally { files: 1 }
}

test "a model may have just as many counts as the limit" {
  files = labeled([("bug", "a b a"), ("bug", "b"), ("spam", "a")])
  expect train(files, 3) is not none
  expect train(files, 2) is none
}

test "the vocabulary has each token once, whichever labels have it" (files: List<LabeledText>) {
  model = trained_on(files)
  var all_tokens = files.map(file => tokens.spaced(file.text)).join("").words().list().sorted()
  all_tokens.dedup()
  expect model.vocabulary_size == all_tokens.size
}
