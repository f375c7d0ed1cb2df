// The terms and lemmas behind judging.stet's claims.
part of judging

pub spec fn have_one_text(files: [LabeledText]) -> Bool {
  every one in files {
    every other in files { one.text == other.text }
  }
}

spec fn labels_of(files: [LabeledText], text: Text) -> [Str] {
  files.filter(file => file.text == text).map(file => file.label[..])
}

spec fn log(n: Int) -> Int {
  if 1 <= n <= max_count { ln(n).units } else { 0 }
}

spec fn copies_in(left_out: [Str], label: Str) -> Int { left_out.count(name => name == label) }

spec fn has_files_left(model: Model, left_out: [Str], label: Str) -> Bool {
  model.labels.get(label) is some(tally) and tally.files > copies_in(left_out, label)
}

// `entry` is one of the text's tokens, with its count in that text.
spec fn count_left(tally: Tally, copies: Int, entry: MapEntry<Text, Int>) -> Int {
  tally.count_of(entry.key) - copies * entry.value
}

spec fn is_still_known(model: Model, left_out: [Str], entry: MapEntry<Text, Int>) -> Bool {
  any label, tally in model.labels { count_left(tally, copies_in(left_out, label), entry) > 0 }
}

spec fn numerator(tally: Tally, copies: Int, entry: MapEntry<Text, Int>) -> Int {
  left = count_left(tally, copies, entry)
  if left > 0 { entry.value * log(left + 1) } else { 0 }
}

// A label's score for a text, by what's left of the model's counts. `score_is_the_same` shows that
// training again would give this.
spec fn score_without(model: Model, text: Tally, left_out: [Str], label: Str) -> Int {
  tally = model.labels.get(label) else return 0
  (copies, entries) = (copies_in(left_out, label), text.counts.entry_list())
  known = entries.sum(entry => if is_still_known(model, left_out, entry) { entry.value } else { 0 })
  lost = entries.count(entry => not is_still_known(model, left_out, entry))
  log(tally.files - copies)
    - log(model.labels.values().sum(each => each.files) - left_out.size)
    + entries.sum(entry => numerator(tally, copies, entry))
    - known * log(tally.total - copies * text.total + model.vocabulary_size - lost)
}

spec fn are_scores_without(scores: [Score], model: Model, text: Tally, left_out: [Str]) -> Bool {
  scores.all_distinct(score => score.label)
    and (every score in scores {
      has_files_left(model, left_out, score.label)
        and score.units == score_without(model, text, left_out, score.label)
    })
    and every label: Text {
      if has_files_left(model, left_out, label) { scores.any(score => score.label == label) }
    }
}

spec fn is_winner(label: Str, lead: Int, scores: [Score]) -> Bool {
  any best in scores {
    best.label == label
      and (every other in scores {
        other.label == label
          or (other.units + lead <= best.units
            and (other.units < best.units or (other.units == best.units and label < other.label)))
      })
      and if scores.all(other => other.label == label) {
        lead == 0
      } else {
        any next in scores { next.label != label and next.units + lead == best.units }
      }
  }
}

// Says that `chosen` has the best of the scores that are left, and leads the next by `lead`.
spec fn wins(chosen: Str, lead: Int, model: Model, text: Tally, left_out: [Str]) -> Bool {
  best = score_without(model, text, left_out, chosen)
  has_files_left(model, left_out, chosen)
    and (every other: Text {
      if other != chosen and has_files_left(model, left_out, other) {
        score = score_without(model, text, left_out, other)
        score + lead <= best and (score < best or (score == best and chosen < other))
      }
    })
    and if any other: Text { other != chosen and has_files_left(model, left_out, other) } {
      any next: Text {
        next != chosen
          and has_files_left(model, left_out, next)
          and score_without(model, text, left_out, next) + lead == best
      }
    } else {
      lead == 0
    }
}

spec fn wins_without(
  chosen: Str,
  lead: Int,
  model: Model,
  files: [LabeledText],
  text: Text,
) -> Bool {
  tally_of(text) returns _ and wins(chosen, lead, model, tally_of(text), labels_of(files, text))
}

pub spec fn are_judged_from(judged: [Judged], model: Model, files: [LabeledText]) -> Bool {
  judged.size == files.size and every at, file in files {
    judged[at].label == file.label
      and wins_without(judged[at].chosen, judged[at].lead, model, files, file.text)
  }
}

spec fn left_of(use: Use, copies: [Int], times: Int) -> Int {
  use.count - (copies.get(use.at) else 0) * times
}

spec fn added(uses: [Use], copies: [Int], times: Int, at: Int) -> Int {
  uses.sum(use => {
    left = left_of(use, copies, times)
    if use.at == at and left > 0 { times * log(left + 1) } else { 0 }
  })
}

spec fn is_known_in(index: TokenIndex, copies: [Int], entry: MapEntry<Text, Int>) -> Bool {
  any at, label in index.labels { count_left(label.tally, copies.get(at) else 0, entry) > 0 }
}

spec fn are_sums_of(
  sums: TokenSums,
  index: TokenIndex,
  copies: [Int],
  entries: [MapEntry<Text, Int>],
) -> Bool {
  sums.numerators.size == index.labels.size
    and (every at, label in index.labels {
      sums.numerators[at]
        == entries.sum(entry => numerator(label.tally, copies.get(at) else 0, entry))
    })
    and sums.known_tokens
      == entries.sum(entry => if is_known_in(index, copies, entry) { entry.value } else { 0 })
    and sums.lost_tokens == entries.count(entry => not is_known_in(index, copies, entry))
}

proof fn sums_by_name(index: TokenIndex, text: Tally, left_out: [Str], copies: [Int]) {
  require copies == index.labels.map(label => copies_in(left_out, label.name))

  entries = text.counts.entry_list()
  claim entries.sum(entry => if is_known_in(index, copies, entry) { entry.value } else { 0 })
    == entries.sum(entry => if is_still_known(index.model, left_out, entry) {
      entry.value
    } else {
      0
    })

  claim entries.count(entry => not is_known_in(index, copies, entry))
    == entries.count(entry => not is_still_known(index.model, left_out, entry))

  prove every entry in entries {
    is_known_in(index, copies, entry) == is_still_known(index.model, left_out, entry)
  }
}

proof fn token_adds(index: TokenIndex, copies: [Int], entry: MapEntry<Text, Int>) {
  require copies.size == index.labels.size, entry.value >= 0, every count in copies { count >= 0 }

  uses = index.uses.get(entry.key) else []
  claim uses.any(use => left_of(use, copies, entry.value) > 0) == is_known_in(index, copies, entry)
  claim every at, label in index.labels {
    added(uses, copies, entry.value, at) == numerator(label.tally, copies.get(at) else 0, entry)
  } by {
    one_use_adds(uses, copies, entry.value, at)
  }

  prove are_uses_of(uses, index.labels, entry.key)
}

proof fn one_use_adds(uses: [Use], copies: [Int], times: Int, at: Int) {
  require uses.all_distinct(use => use.at)

  claim if not uses.any(use => use.at == at) { added(uses, copies, times, at) == 0 }
  claim every use in uses {
    left = left_of(use, copies, times)
    if use.at == at {
      added(uses, copies, times, at) == if left > 0 { times * log(left + 1) } else { 0 }
    }
  }

  if not uses.is_empty() { one_use_adds(uses[..uses.size - 1], copies, times, at) }
}

proof fn one_key_means_one_text(labels: Map<Str, List<Str>>, files: [LabeledText]) {
  require every file in files { labels.has(file.text) }
  require every text, _ in labels { files.any(file => file.text == text) }

  claim (labels.size < 2) == have_one_text(files)
}

// Each label has the score that classifying the text would give it, with a model of the other
// texts.
proof fn score_is_the_same(
  model: Model,
  rest: Model,
  files: [LabeledText],
  text: Text,
  own: Tally,
  label: Text,
) {
  require is_model_of(model, files), is_model_of(rest, without_text(files, text))
  require files.any(file => file.text == text), is_tally_of(own, text)

  left_out = labels_of(files, text)
  words = tokens.spaced(text).words().list()
  claim has_files_left(model, left_out, label) == rest.labels.has(label)
  claim if rest.labels.get(label) is some(tally) {
    score_without(model, own, left_out, label) == classifier.plain_score(rest, tally, words)
  }

  prove every name: Text { copies_in(left_out, name) == copies_under(files, text, name) }
  prove every name: Text {
    is_less_copies(rest.tally(name), model.tally(name), copies_in(left_out, name), own)
  } by {
    tallies_without(model, rest, files, text, own, name)
  }

  // Both priors are over a number of files, and those differ by the text's copies.
  every_file_has_a_label(model, files)
  every_file_has_a_label(rest, without_text(files, text))
  vocabulary_without(model, rest, files, text, own)
  tally_counts_words(own, text)
  remainder_scores_the_same(model, rest, own, left_out, words, label)
}

proof fn remainder_scores_the_same(
  model: Model,
  rest: Model,
  own: Tally,
  left_out: [Str],
  words: [Str],
  label: Text,
) {
  require every name: Text {
    is_less_copies(rest.tally(name), model.tally(name), copies_in(left_out, name), own)
  }

  require rest.labels.values().sum(tally => tally.files)
    == model.labels.values().sum(tally => tally.files) - left_out.size
  require rest.vocabulary_size
    == model.vocabulary_size - own.counts.keys().count(token => not has_token(rest.labels, token))
  require every token: Text { own.count_of(token) == words.count(word => word == token) }

  claim has_files_left(model, left_out, label) == rest.labels.has(label)
  claim if rest.labels.get(label) is some(tally) {
    score_without(model, own, left_out, label) == classifier.plain_score(rest, tally, words)
  }

  if rest.labels.get(label) is some(tally) {
    entries = own.counts.entry_list()
    (whole, copies) = (model.tally(label), copies_in(left_out, label))
    prove is_less_copies(tally, whole, copies, own) and model.labels.has(label)
    prove every entry in entries {
      is_still_known(model, left_out, entry) == has_token(rest.labels, entry.key)
        and count_left(whole, copies, entry) == tally.count_of(entry.key)
    } by {
      prove own.count_of(entry.key) == entry.value
      known_is_the_same(model, rest, own, left_out, entry)
    }

    prove entries.count(entry => not is_still_known(model, left_out, entry))
      == own.counts.keys().count(token => not has_token(rest.labels, token))

    below = log(tally.total + rest.vocabulary_size)

    // Each token's weight is its numerator less `below`, so the code can subtract those all at
    // once.
    sum_less_scaled(
      entries,
      entry => numerator(whole, copies, entry),
      entry => if is_still_known(model, left_out, entry) { entry.value } else { 0 },
      below,
      entry => entry.value * known_weight(rest, tally, entry.key),
    )

    likelihood_by_counts(rest, tally, own, words)
    prove 1 <= tally.files <= rest.labels.values().sum(each => each.files) <= max_count
  }
}

spec fn known_weight(model: Model, tally: Tally, token: Str) -> Int {
  if has_token(model.labels, token) { classifier.weight(model, tally, token) } else { 0 }
}

proof fn known_is_the_same(
  model: Model,
  rest: Model,
  own: Tally,
  left_out: [Str],
  entry: MapEntry<Text, Int>,
) {
  require every name: Text {
    is_less_copies(rest.tally(name), model.tally(name), copies_in(left_out, name), own)
  }

  require own.count_of(entry.key) == entry.value

  claim is_still_known(model, left_out, entry) == has_token(rest.labels, entry.key)

  prove every name, tally in model.labels {
    if count_left(tally, copies_in(left_out, name), entry) > 0 { has_token(rest.labels, entry.key) }
  } by {
    prove rest.tally(name).count_of(entry.key) > 0
  }

  prove every name, tally in rest.labels {
    if tally.counts.has(entry.key) { is_still_known(model, left_out, entry) }
  } by {
    prove tally.count_of(entry.key) > 0 and tally.files >= 1 and model.labels.has(name)
    prove count_left(model.labels[name], copies_in(left_out, name), entry) > 0
  }
}

proof fn sum_less_scaled<T: Exact>(
  items: [T],
  f: fn(T) -> Int,
  g: fn(T) -> Int,
  factor: Int,
  both: fn(T) -> Int,
) {
  require every item in items { f(item) - g(item) * factor == both(item) }

  claim items.sum(f) - items.sum(g) * factor == items.sum(both)

  if not items.is_empty() { sum_less_scaled(items[..items.size - 1], f, g, factor, both) }
}

proof fn likelihood_by_counts(model: Model, tally: Tally, own: Tally, words: [Str]) {
  require every token: Text { own.count_of(token) == words.count(word => word == token) }

  claim own.counts.entry_list().sum(entry => entry.value * known_weight(model, tally, entry.key))
    == words.sum(token => if has_token(model.labels, token) {
      classifier.weight(model, tally, token)
    } else {
      0
    })

  classifier.sum_by_counts(
    own.counts.entry_list(),
    words,
    token => known_weight(model, tally, token),
  )
  prove every token in words { own.counts.entry_list().any(entry => entry.key == token) } by {
    prove own.count_of(token) > 0
  }
}

proof fn winner_is_the_same(
  chosen: Str,
  lead: Int,
  model: Model,
  rest: Model,
  files: [LabeledText],
  text: Text,
) {
  require is_model_of(model, files), is_model_of(rest, without_text(files, text))
  require files.any(file => file.text == text), wins_without(chosen, lead, model, files, text)

  claim is_verdict(chosen, lead, rest, text)

  (own, left_out) = (tally_of(text), labels_of(files, text))
  prove every label: Text {
    has_files_left(model, left_out, label) == rest.labels.has(label)
      and if rest.labels.has(label) {
        score_without(model, own, left_out, label) == plain_score(rest, label, text)
      }
  } by {
    score_is_the_same(model, rest, files, text, own, label)
  }
}

proof fn verdict_is_unique(
  chosen: Str,
  lead: Int,
  model: Model,
  text: Text,
  label: Text,
  scores: [classifier.Score],
) {
  require is_verdict(chosen, lead, model, text)
  require classifier.are_scores_of(scores, model, tokens.spaced(text).words().list())
  require classifier.is_winner(label, scores), classifier.is_best_first(scores)

  claim chosen == label and lead == lead_in(scores)

  prove every scored in scores {
    model.labels.has(scored.label) and scored.score.units == plain_score(model, scored.label, text)
  }

  prove every name, _ in model.labels { scores.any(scored => scored.label == name) } by {
    prove scores.count(scored => scored.label == name) == 1
  }

  prove chosen == label

  best_comes_first(scores)
  if scores.size >= 2 {
    prove scores[0].label != scores[1].label by {
      prove scores[..2].count(scored => scored.label == scores[0].label)
        <= scores.count(scored => scored.label == scores[0].label)
    }

    prove scores[0].score.units == plain_score(model, chosen, text)
    prove lead <= lead_in(scores)
  }
}

proof fn best_comes_first(scores: [classifier.Score]) {
  require classifier.is_best_first(scores)

  claim every at in 0..scores.size { scores[at].score <= scores[0].score }
  claim every at in 1..scores.size { scores[at].score <= scores[1].score }

  if scores.size > 2 { best_comes_first(scores[..scores.size - 1]) }
}

// A file is judged the same wherever it comes.
pub proof fn order_leaves_judgments(
  model: Model,
  files: [LabeledText],
  one: [Judged],
  reordered: [LabeledText],
  other: [Judged],
) {
  require is_permutation(files, reordered)
  require are_judged_from(one, model, files), are_judged_from(other, model, reordered)

  claim is_permutation(one, other)

  judged_by_text(model, files, one, files, one)
  judged_by_text(model, files, one, reordered, other)
  permutation_map(files, reordered, file => first_judged(file, files, one))

  // Both lists come from one function of a file.
  prove one == files.map(file => first_judged(file, files, one))
  prove other == reordered.map(file => first_judged(file, files, one))
}

// How the first of `files` that has this file's text was judged.
spec fn first_judged(file: LabeledText, files: [LabeledText], judged: [Judged]) -> Judged {
  at = files.find_where(other => other.text == file.text) else 0
  first = judged.get(at) else Judged { label: "", chosen: "", lead: 0 }
  Judged { label: file.label, chosen: first.chosen, lead: first.lead }
}

proof fn judged_by_text(
  model: Model,
  files: [LabeledText],
  one: [Judged],
  reordered: [LabeledText],
  other: [Judged],
) {
  require is_permutation(files, reordered)
  require are_judged_from(one, model, files), are_judged_from(other, model, reordered)

  claim every at, file in reordered { first_judged(file, files, one) == other[at] } by {
    if files.find_where(each => each.text == file.text) is some(first) {
      order_leaves_copies(files, reordered, file.text)
      winner_is_unique(
        one[first],
        other[at],
        model,
        tally_of(file.text),
        labels_of(files, file.text),
        labels_of(reordered, file.text),
      )
    }
  }
}

proof fn order_leaves_copies(files: [LabeledText], reordered: [LabeledText], text: Text) {
  require is_permutation(files, reordered)

  claim labels_of(files, text).size == labels_of(reordered, text).size
  claim every label: Text {
    copies_in(labels_of(files, text), label) == copies_in(labels_of(reordered, text), label)
  }
}

proof fn winner_is_unique(
  one: Judged,
  other: Judged,
  model: Model,
  own: Tally,
  left_out: [Str],
  reordered: [Str],
) {
  require left_out.size == reordered.size
  require every label: Text { copies_in(left_out, label) == copies_in(reordered, label) }
  require wins(one.chosen, one.lead, model, own, left_out)
  require wins(other.chosen, other.lead, model, own, reordered)

  claim one.chosen == other.chosen and one.lead == other.lead

  prove every label: Text {
    score_without(model, own, left_out, label) == score_without(model, own, reordered, label)
  } by {
    order_leaves_score(model, own, left_out, reordered, label)
  }

  prove one.chosen == other.chosen
}

proof fn order_leaves_score(
  model: Model,
  own: Tally,
  left_out: [Str],
  reordered: [Str],
  label: Text,
) {
  require left_out.size == reordered.size
  require every name: Text { copies_in(left_out, name) == copies_in(reordered, name) }

  claim score_without(model, own, left_out, label) == score_without(model, own, reordered, label)

  prove every entry in own.counts.entry_list() {
    is_still_known(model, left_out, entry) == is_still_known(model, reordered, entry)
  }
}
