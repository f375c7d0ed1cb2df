// How a model differs from the one that its files would give without one of their texts.
part of model

pub spec fn without_text(files: [LabeledText], text: Text) -> [LabeledText] {
  files.filter(file => file.text != text)
}

pub spec fn copies_under(files: [LabeledText], text: Text, name: Text) -> Int {
  files.count(file => file.text == text and file.label == name)
}

pub spec fn Model.tally(self, name: Text) -> Tally { @labels.get(name) else Tally {} }

// Says that `rest` is `whole`, less `copies` files that each add `own`.
pub spec fn is_less_copies(rest: Tally, whole: Tally, copies: Int, own: Tally) -> Bool {
  rest.files == whole.files - copies
    and rest.total == whole.total - copies * own.total
    and every token: Text {
      rest.count_of(token) == whole.count_of(token) - copies * own.count_of(token)
    }
}

pub proof fn tallies_without(
  model: Model,
  rest: Model,
  files: [LabeledText],
  text: Text,
  own: Tally,
  name: Text,
) {
  require is_model_of(model, files), is_model_of(rest, without_text(files, text))
  require is_tally_of(own, text)

  claim is_less_copies(rest.tally(name), model.tally(name), copies_under(files, text, name), own)

  totals_without(files, text, name)
  prove every token: Text {
    token_count(without_text(files, text), name, token)
      == token_count(files, name, token) - copies_under(files, text, name) * own.count_of(token)
  } by {
    counts_without(files, text, name, token)
  }
}

proof fn totals_without(files: [LabeledText], text: Text, name: Text) {
  claim without_text(files, text).count(file => file.label == name)
    == files.count(file => file.label == name) - copies_under(files, text, name)

  claim token_total(without_text(files, text), name)
    == token_total(files, name)
      - copies_under(files, text, name) * tokens.spaced(text).bytes.word_list().size

  if not files.is_empty() { totals_without(files[..files.size - 1], text, name) }
}

proof fn counts_without(files: [LabeledText], text: Text, name: Text, token: Text) {
  claim token_count(without_text(files, text), name, token)
    == token_count(files, name, token)
      - copies_under(files, text, name) * occurrences(token, tokens.spaced(text).bytes.word_list())

  if not files.is_empty() { counts_without(files[..files.size - 1], text, name, token) }
}

pub proof fn every_file_has_a_label(model: Model, files: [LabeledText]) {
  require is_model_of(model, files)

  claim model.labels.values().sum(tally => tally.files) == files.size

  entries = model.labels.entry_list()
  counts_by_name(files, model.labels.keys())
  prove every file in files { model.labels.has(file.label) }
  sum_same(
    entries,
    entry => entry.value.files,
    entry => files.count(file => file.label == entry.key),
  )
}

proof fn counts_by_name(files: [LabeledText], names: [Text]) {
  require names.all_distinct(name => name)

  claim names.sum(name => files.count(file => file.label == name))
    == files.count(file => names.has(file.label))

  if not names.is_empty() { counts_by_name(files, names[..names.size - 1]) }
}

// The vocabulary loses just those of the text's tokens that no other text has.
pub proof fn vocabulary_without(
  model: Model,
  rest: Model,
  files: [LabeledText],
  text: Text,
  own: Tally,
) {
  require is_model_of(model, files), is_model_of(rest, without_text(files, text))
  require is_tally_of(own, text), files.any(file => file.text == text)

  claim rest.vocabulary_size
    == model.vocabulary_size - own.counts.keys().count(token => not has_token(rest.labels, token))

  others = without_text(files, text)
  lost = own.counts.keys().filter(token => not has_token(rest.labels, token))
  prove every token: Text { has_token(rest.labels, token) == occurs_in(others, token) } by {
    has_tokens_of_files(rest.labels, others, token)
  }

  tokens_without(files, text, own)
  sizes_add_up(model.vocabulary_size, rest.vocabulary_size, files, others, lost)
}

proof fn tokens_without(files: [LabeledText], text: Text, own: Tally) {
  require is_tally_of(own, text), files.any(file => file.text == text)

  claim every token: Text {
    occurs_in(files, token)
      == (occurs_in(without_text(files, text), token) or own.counts.has(token))
  } by {
    occurs_without(files, text, own, token)
  }
}

proof fn occurs_without(files: [LabeledText], text: Text, own: Tally, token: Text) {
  require is_tally_of(own, text), files.any(file => file.text == text)

  claim occurs_in(files, token)
    == (occurs_in(without_text(files, text), token) or own.counts.has(token))

  prove own.counts.has(token) == (own.count_of(token) > 0)
  prove every name: Text {
    (token_count(files, name, token) > 0)
      == (token_count(without_text(files, text), name, token) > 0
        or (copies_under(files, text, name) > 0 and own.counts.has(token)))
  } by {
    counts_without(files, text, name, token)
  }

  if files.first_where(file => file.text == text) is some(one) {
    prove copies_under(files, text, one.label) > 0
  }
}

proof fn sizes_add_up(
  whole: Int,
  rest: Int,
  files: [LabeledText],
  others: [LabeledText],
  lost: [Text],
) {
  require is_vocabulary_size(whole, files), is_vocabulary_size(rest, others)
  require lost.all_distinct(token => token), every token in lost { not occurs_in(others, token) }
  require every token: Text {
    occurs_in(files, token) == (occurs_in(others, token) or lost.has(token))
  }

  claim whole == rest + lost.size

  prove every all: List<Text> {
    every kept: List<Text> {
      if all.all_distinct(token => token)
          and kept.all_distinct(token => token)
          and (every token: Text { all.has(token) == occurs_in(files, token) })
          and every token: Text { kept.has(token) == occurs_in(others, token) } {
        all.size == kept.size + lost.size
      }
    }
  } by {
    pigeonhole(all, token => token, kept + lost)
    pigeonhole(kept + lost, token => token, all)
  }
}

// A text's tally counts the same tokens that classifying it would.
pub proof fn tally_counts_words(own: Tally, text: Text) {
  require is_tally_of(own, text)

  claim every token: Text {
    own.count_of(token) == tokens.spaced(text).words().list().count(word => word == token)
  }
}
