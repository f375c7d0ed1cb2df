// A naive Bayes model, and how it's trained. It holds only integers, so nothing in it depends on
// rounding.
part proofs/model

import server/store
import ./corpus { LabeledText }
import ./logarithm { max_count }
import ./tokens

// What a model knows of one label: how many files had it, how many tokens those have in all, and
// how often each token occurs in them.
pub type Tally {
  pub readonly files: Int = 0,
  pub readonly total: Int = 0,
  pub readonly counts: Map<Text, Int> = Map(),
}
  claim @total == @counts.values().sum()
  claim every _, count in @counts { count >= 1 }

pub Tally is store.Row

pub fn Tally.count_of(self, token: Str) -> Int {
  claim 0 <= result <= @total

  @counts.get(token) else 0
}

spec fn occurrences(token: Text, words: [List<u8>]) -> Int {
  words.count(word => word == token.bytes)
}

fn Tally.add_file(edit self, spaced_tokens: Str) {
  spec words = spaced_tokens.bytes.word_list()
  claim @files == old @files + 1
  claim @counts.size <= old @counts.size + words.size
  claim @total == old @total + words.size
  claim every token: Text {
    @count_of(token) == (old self).count_of(token) + occurrences(token, words)
  }

  @files += 1
  for word in spaced_tokens.words() {
    invariant every token: Text {
      @count_of(token) + occurrences(token, _rest.remaining())
        == (old self).count_of(token) + occurrences(token, words)
    }

    @counts.get_or_insert(word, 0) += 1
    @total += 1
  }
}

// Says that `tally` counts just the tokens of this text.
pub spec fn is_tally_of(tally: Tally, text: Str) -> Bool {
  words = tokens.spaced(text).bytes.word_list()
  tally.total == words.size
    and every token: Text { tally.count_of(token) == occurrences(token, words) }
}

// What one file with this text adds to its label's tally.
pub fn tally_of(text: Str) -> Tally {
  claim is_tally_of(result, text)

  var tally = Tally {}
  tally.add_file(tokens.spaced(text))
  tally
}

// `vocabulary_size` is the number of different tokens among all of the labels.
pub type Model { pub readonly labels: Map<Text, Tally>, pub readonly vocabulary_size: Size }
  // Each probability is one Count over another that's no smaller, so it has a logarithm.
  claim every _, tally in @labels { tally.files >= 1 }
  claim @labels.values().sum(tally => tally.files) <= max_count
  claim every _, tally in @labels { tally.total + @vocabulary_size <= max_count }
  claim every _, tally in @labels { tally.counts.is_empty() or @vocabulary_size >= 1 }

pub Model is store.Row

pub fn Model.file_count(self) -> Int {
  claim never panics
  claim result == @labels.values().sum(tally => tally.files) and result <= max_count
  claim every _, tally in @labels { tally.files <= result }

  var count = 0
  for _, tally in @labels { count += tally.files }
  count
}

spec fn tokens_in(file: LabeledText) -> List<List<u8>> {
  tokens.spaced(file.text).bytes.word_list()
}

spec fn token_total(files: [LabeledText], name: Text) -> Int {
  files.sum(file => if file.label == name { tokens_in(file).size } else { 0 })
}

spec fn token_count(files: [LabeledText], name: Text, token: Text) -> Int {
  files.sum(file => if file.label == name { occurrences(token, tokens_in(file)) } else { 0 })
}

// Says that `labels` has a tally for each label in `files` and no other, and that each is exact.
spec fn are_tallies_of(labels: Map<Text, Tally>, files: [LabeledText]) -> Bool {
  every name: Text {
    file_count = files.count(file => file.label == name)
    tally = labels.get(name) else Tally {}
    labels.has(name) == (file_count > 0)
      and tally.files == file_count
      and tally.total == token_total(files, name)
      and every token: Text { tally.count_of(token) == token_count(files, name, token) }
  }
}

spec fn occurs_in(files: [LabeledText], token: Text) -> Bool {
  any name: Text { token_count(files, name, token) > 0 }
}

// Says that `size` is how many different tokens the files have.
spec fn is_vocabulary_size(size: Int, files: [LabeledText]) -> Bool {
  any vocabulary: List<Text> {
    vocabulary.size == size
      and vocabulary.all_distinct(token => token)
      and every token: Text { vocabulary.has(token) == occurs_in(files, token) }
  }
}

// Says that the model has exactly the counts of these files.
pub spec fn is_model_of(model: Model, files: [LabeledText]) -> Bool {
  are_tallies_of(model.labels, files) and is_vocabulary_size(model.vocabulary_size, files)
}

// Returns none if the model would have over `max_counts` counts, which is one for each label that
// each token occurs in.
pub fn train(take files: List<LabeledText>, max_counts: Int) -> Model? {
  claim if result is some(model) { is_model_of(model, old files) }
  claim if (old files).sum(file => tokens_in(file).size) <= max_counts { result is not none }

  // A Map remembers the order of its keys, so sorting is what makes even that repeatable.
  files.sort()
  labels = try tally_labels(files, max_counts)
  prove are_tallies_of(labels, old files)
  prove every token: Text { has_token(labels, token) == occurs_in(old files, token) } by {
    has_tokens_of_files(labels, old files, token)
  }

  model_with(labels)
}

fn model_with(take labels: Map<Text, Tally>) -> Model {
  proved require every _, tally in labels { tally.files >= 1 }

  claim identical(result.labels, old labels)
  claim any vocabulary: List<Text> {
    vocabulary.size == result.vocabulary_size
      and vocabulary.all_distinct(token => token)
      and every token: Text { vocabulary.has(token) == has_token(old labels, token) }
  }

  vocabulary = vocabulary_of(labels)
  if labels.map((_, tally) => tally.files).sum() > max_count
      or labels.any((_, tally) => tally.total + vocabulary.size > max_count) {
    panic("a team's quota has no room for a billion files or tokens")
  }

  spec listed: List<Text> = vocabulary.keys()
  prove every token: Text { listed.has(token) == has_token(labels, token) }
  prove every _, tally in labels {
    if not tally.counts.is_empty() { vocabulary.size >= 1 }
  }

  Model { vocabulary_size: vocabulary.size, labels }
}

fn tally_labels(files: [LabeledText], max_counts: Int) -> Map<Text, Tally>? {
  claim if result is some(labels) { are_tallies_of(labels, files) }
  claim if files.sum(file => tokens_in(file).size) <= max_counts { result is not none }

  var labels = Map<Text, Tally>(), counts_held = 0
  for at, file in files {
    invariant are_tallies_of(labels, files[..at])
    invariant counts_held <= files[..at].sum(file => tokens_in(file).size)

    edit tally = labels.get_or_insert(file.label, Tally {})
    held_before = tally.counts.size
    tally.add_file(tokens.spaced(file.text))
    counts_held += tally.counts.size - held_before
    if counts_held > max_counts { return none }
  }

  labels
}

// Says that some label has this token.
pub spec fn has_token(labels: Map<Text, Tally>, token: Str) -> Bool {
  any _, tally in labels { tally.counts.has(token) }
}

fn vocabulary_of(labels: Map<Text, Tally>) -> Set<Str> {
  claim every token: Text { result.has(token) == has_token(labels, token) }

  var vocabulary = Set<Str>()
  for _, tally in labels {
    for token, _ in tally.counts { vocabulary.add(token) }
  }

  vocabulary
}

proof fn has_tokens_of_files(labels: Map<Text, Tally>, files: [LabeledText], token: Text) {
  require are_tallies_of(labels, files)

  claim has_token(labels, token) == occurs_in(files, token)

  prove every name, tally in labels {
    if tally.counts.has(token) { token_count(files, name, token) > 0 }
  } by {
    prove tally.count_of(token) > 0
  }

  prove every name: Text {
    if token_count(files, name, token) > 0 { has_token(labels, token) }
  } by {
    prove labels.has(name)
    prove labels[name].count_of(token) > 0
  }
}

pub proof fn order_makes_no_difference(
  files: List<LabeledText>,
  reordered: List<LabeledText>,
  max_counts: Int,
) {
  require is_permutation(files, reordered)

  claim identical(train(files, max_counts), train(reordered, max_counts))

  // Training begins by sorting, and both lists have the same sorted order.
  prove identical(files.sorted(), reordered.sorted())
}
