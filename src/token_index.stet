// A model's counts, arranged so that one lookup finds a token's count under every label.
import ./model { Model, Tally }

pub data IndexedLabel { name: Str, tally: read Tally }

// How often a token occurs under the label that's `at` this position.
pub data Use { at: Size, count: Int }

// A token has a use for just the labels that have it, since most tokens are under few.
pub type TokenIndex {
  pub readonly model: read Model,
  pub readonly labels: List<IndexedLabel>,
  pub readonly uses: Map<Str, List<Use>>,
}
  claim are_labels_of(@labels, @model)
  claim every token: Text { are_uses_of(@uses.get(token) else [], @labels, token) }

// Says that each of the model's labels is there once, with its tally.
pub spec fn are_labels_of(labels: [IndexedLabel], model: Model) -> Bool {
  labels.all_distinct(label => label.name)
    and (every label in labels { identical(model.labels.get(label.name), some(label.tally)) })
    and every name, _ in model.labels { labels.any(label => label.name == name) }
}

// Says that each label that has the token has one use, with its count, and that there are no
// others.
pub spec fn are_uses_of(uses: [Use], labels: [IndexedLabel], token: Str) -> Bool {
  uses.all_distinct(use => use.at)
    and (every use in uses {
      use.at < labels.size and use.count == labels[use.at].tally.count_of(token)
    })
    and every at, label in labels {
      if label.tally.counts.has(token) { uses.any(use => use.at == at) }
    }
}

pub fn TokenIndex.new(model: Model) -> TokenIndex {
  claim identical(result.model, model)

  var labels = List<IndexedLabel>(), uses = Map<Str, List<Use>>()
  for name, tally in model.labels {
    invariant labels.all_distinct(label => label.name)
    invariant every label in labels {
      identical(model.labels.get(label.name), some(label.tally)) and not _rest.has(label.name)
    }

    invariant every other, _ in model.labels {
      _rest.has(other) or labels.any(label => label.name == other)
    }

    invariant every token: Text { are_uses_of(uses.get(token) else [], labels, token) }

    add_uses(edit uses, labels.size, tally)
    labels.push(IndexedLabel { name, tally })
  }

  TokenIndex { model, labels, uses }
}

fn add_uses(edit uses: Map<Str, List<Use>>, at: Size, tally: Tally) {
  from tally

  claim every token: Text {
    before = (old uses).get(token) else []
    (uses.get(token) else [])
      == if tally.counts.get(token) is some(count) { before + [Use { at, count }] } else { before }
  }

  for token, count in tally.counts { uses.get_or_insert(token, []).push(Use { at, count }) }
}
