// The lemmas behind classifier.stet's claims.
part of classifier

proof fn likelihood_is_plain(model: Model, tally: Tally, known: Map<Text, Int>, message: [Str]) {
  require are_known_counts(known, model, message)

  claim known.entry_list().sum(entry => entry.value * weight(model, tally, entry.key))
    == message.sum(token => if has_token(model.labels, token) {
      weight(model, tally, token)
    } else {
      0
    })

  sum_by_counts(known.entry_list(), message, token => weight(model, tally, token))
  prove every token in message {
    known.entry_list().any(entry => entry.key == token) == has_token(model.labels, token)
  }
}

// Taking each different token once, times its count, gives the same sum as taking them one by one.
pub proof fn sum_by_counts(counts: [MapEntry<Text, Int>], message: [Str], f: fn(Str) -> Int) {
  require counts.all_distinct(entry => entry.key)
  require every entry in counts { entry.value == message.count(each => each == entry.key) }

  claim counts.sum(entry => entry.value * f(entry.key))
    == message.sum(token => if counts.any(entry => entry.key == token) { f(token) } else { 0 })

  if counts.last() is some(last) {
    earlier = counts[..counts.size - 1]
    sum_by_counts(earlier, message, f)
    sum_with_one_more(earlier, last, message, f)
  }
}

proof fn sum_with_one_more(
  counts: [MapEntry<Text, Int>],
  last: MapEntry<Text, Int>,
  message: [Str],
  f: fn(Str) -> Int,
) {
  require not counts.any(entry => entry.key == last.key)

  claim message.sum(token => if (counts + [last]).any(entry => entry.key == token) {
    f(token)
  } else {
    0
  })
    == message.sum(token => if counts.any(entry => entry.key == token) { f(token) } else { 0 })
      + message.count(each => each == last.key) * f(last.key)

  if not message.is_empty() {
    sum_with_one_more(counts, last, message[..message.size - 1], f)
  }
}
