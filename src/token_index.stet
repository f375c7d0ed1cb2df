// A model's counts, arranged so that one lookup finds a token's count under every label.
import ./model { Model, Tally }

pub data IndexedLabel { name: Str, tally: read Tally }

// How often a token occurs under the label that's `at` this position.
pub data Use { at: Size, count: Int }

// A token has a use for just the labels that have it, since most tokens are under few.
pub type TokenIndex {
  pub readonly model: read Model,
  pub readonly labels: List<IndexedLabel>,
  pub readonly uses: Map<Str, List<Use>>,
}

pub fn TokenIndex.new(model: Model) -> TokenIndex {
  var labels = List<IndexedLabel>(), uses = Map<Str, List<Use>>()
  for name, tally in model.labels {
    add_uses(edit uses, labels.size, tally)
    labels.push(IndexedLabel { name, tally })
  }

  TokenIndex { model, labels, uses }
}

fn add_uses(edit uses: Map<Str, List<Use>>, at: Size, tally: Tally) {
  from tally

  for token, count in tally.counts { uses.get_or_insert(token, []).push(Use { at, count }) }
}
