// How well a model sorts its own files, and which ones it gets wrong.
part proofs/report

import json { Json }
import ./corpus { LabeledText }
import ./judging {
  are_judged_from, have_one_text, Judged, judge, order_leaves_judgments, Units, units_in_one,
}
import ./model { is_model_of, Model }

// `chosen` is the number of files that went to this label.
pub data LabelResult { label: Text, files: Int, right: Int, chosen: Int }
pub data Confusion { label: Text, chosen: Text, files: Int }
pub data LeadResult { at_least: Int, files: Int, right: Int }

pub data Summary is Json {
  files: Int,
  right: Int,
  labels: List<LabelResult>,
  confusions: List<Confusion>,
  leads: List<LeadResult>,
}

// A file's batch, and its number in that batch, from 1.
pub data Place { batch: Text, file: Int }

// The file's name and label stay in its batch. A name can be long, and a report is under no quota.
pub data Mistake { place: Place, chosen: Text, lead: Units }

pub data Report { summary: Summary, mistakes: List<Mistake> }

const max_work = 250_000_000
const max_confusions = 100
const max_mistakes = 1_000
const lead_steps = [1, 2, 5, 10]

// Judging looks at each file and each token once for every label.
pub fn is_too_large(model: Model) -> Bool {
  files_and_tokens = model.labels.map((_, tally) => tally.files + tally.total).sum()
  files_and_tokens * model.labels.size > max_work
}

// `files` are those that the model was trained on, and `places` says where each one is. Returns
// none if they all have one text.
pub fn build(model: Model, files: [LabeledText], places: [Place]) -> Report? {
  require places.size == files.size

  claim (result is none) == have_one_text(files)
  claim if result is some(made) {
    judge(model, files) is some(judged)
      and is_summary_of(made.summary, model.labels.keys().sorted(), judged)
      and made.mistakes == worst_mistakes(judged, places)
  }

  judged = try judge(model, files)
  Report {
    summary: summarize(model.labels.keys().sorted(), judged),
    mistakes: worst_mistakes(judged, places),
  }
}

// Says that each number is the count of the files that it stands for.
spec fn is_summary_of(summary: Summary, labels: [Text], judged: [Judged]) -> Bool {
  summary.files == judged.size
    and summary.right == judged.count(file => file.chosen == file.label)
    and summary.labels.size == labels.size
    and (every at, each in summary.labels {
      each.label == labels[at] and counts_label(each, judged)
    })
    and summary.leads.map(step => step.at_least) == [1, 2, 5, 10]
    and (every step in summary.leads { counts_leads(step, judged) })
    and commonest_confusions(judged) returns _
    and summary.confusions == commonest_confusions(judged)
}

spec fn counts_label(each: LabelResult, judged: [Judged]) -> Bool {
  each.files == judged.count(file => file.label == each.label)
    and each.right == judged.count(file => file.label == each.label and file.chosen == file.label)
    and each.chosen == judged.count(file => file.chosen == each.label)
}

spec fn counts_leads(step: LeadResult, judged: [Judged]) -> Bool {
  least = step.at_least * 1_000_000_000_000
  step.files == judged.count(file => file.lead >= least)
    and step.right == judged.count(file => file.lead >= least and file.chosen == file.label)
}

// No file is lost or counted twice, by its own label or by the one that it went to.
pub proof fn each_file_is_counted_once(
  model: Model,
  files: List<LabeledText>,
  places: List<Place>,
) {
  require is_model_of(model, files), places.size == files.size

  claim if build(model, files, places) is some(made) {
    summary = made.summary
    summary.files == files.size
      and summary.labels.sum(result => result.files) == files.size
      and summary.labels.sum(result => result.chosen) == files.size
      and summary.labels.sum(result => result.right) == summary.right
      and every result in summary.labels {
        result.files == files.count(file => file.label == result.label)
      }
  }

  if judge(model, files) is some(judged) and build(model, files, places) is some(made) {
    labels_add_up(model, files, judged)
    summary_adds_up(made.summary, model.labels.keys().sorted(), judged)
  }
}

// Equal summaries have the same JSON. The same files give the same model, as model.stet shows.
pub proof fn order_leaves_the_summary(
  model: Model,
  files: List<LabeledText>,
  places: List<Place>,
  reordered: List<LabeledText>,
  other_places: List<Place>,
) {
  require is_permutation(files, reordered)
  require places.size == files.size, other_places.size == reordered.size

  claim if build(model, files, places) returns one
      and build(model, reordered, other_places) returns other {
    match (one, other) {
      (some(a), some(b)) => a.summary == b.summary
      else => one is none and other is none
    }
  }

  if judge(model, files) is some(one) and judge(model, reordered) is some(other) {
    order_leaves_judgments(model, files, one, reordered, other)
    if build(model, files, places) is some(a) and build(model, reordered, other_places) is some(b) {
      summaries_agree(a.summary, b.summary, model.labels.keys().sorted(), one, other)
    }
  }
}

fn summarize(labels: [Text], judged: [Judged]) -> Summary {
  claim is_summary_of(result, labels, judged)

  Summary {
    files: judged.size,
    right: judged.count(file => file.is_right()),
    labels: labels.map(label => label_result(label, judged)),
    confusions: commonest_confusions(judged),
    leads: lead_steps.map(at_least => lead_result(at_least, judged)),
  }
}

fn label_result(label: Str, judged: [Judged]) -> LabelResult {
  claim result.label == label and counts_label(result, judged)

  LabelResult {
    label,
    files: judged.count(file => file.label == label),
    right: judged.count(file => file.label == label and file.is_right()),
    chosen: judged.count(file => file.chosen == label),
  }
}

fn lead_result(at_least: Int, judged: [Judged]) -> LeadResult {
  claim result.at_least == at_least and counts_leads(result, judged)

  least = i128(at_least) * units_in_one
  LeadResult {
    at_least,
    files: judged.count(file => file.lead >= least),
    right: judged.count(file => file.lead >= least and file.is_right()),
  }
}

fn commonest_confusions(judged: [Judged]) -> List<Confusion> {
  claim every kind in result {
    kind.files >= 1 and kind.files == files_confused(judged, (kind.label[..], kind.chosen[..]))
  }

  first_confusions(confusion_counts(judged).entry_list().map(ranking).sorted())
}

fn first_confusions(ranked: [(Int, Str, Str)]) -> List<Confusion> {
  ranked.first_items(max_confusions)
    .map(((negated, label, chosen)) => { Confusion { label, chosen, files: -negated } })
}

// These sort with the commonest first, and then by their names.
fn ranking(kind: MapEntry<(Str, Str), Int>) -> (Int, Str, Str) {
  (-kind.value, kind.key.0, kind.key.1)
}

spec fn files_confused(judged: [Judged], kind: (Str, Str)) -> Int {
  judged.count(file => file.label == kind.0 and file.chosen == kind.1 and kind.0 != kind.1)
}

// Counts the wrong files by their own label and the chosen one.
fn confusion_counts(judged: [Judged]) -> Map<(Str, Str), Int> {
  claim every kind: (Str, Str) { (result.get(kind) else 0) == files_confused(judged, kind) }
  claim every _, count in result { count >= 1 }

  var counts = Map<(Str, Str), Int>()
  for at, file in judged {
    invariant every kind: (Str, Str) {
      (counts.get(kind) else 0) == files_confused(judged[..at], kind)
    }

    if not file.is_right() { counts.increment((file.label, file.chosen)) }
  }

  counts
}

fn worst_mistakes(judged: [Judged], places: [Place]) -> List<Mistake> {
  claim result.size == min(judged.count(file => not file.is_right()), 1_000)

  var wrong = List<Int>()
  for at, file in judged {
    if not file.is_right() { wrong.push(at) }
  }

  wrong.sort_by(at => (-judged[at].lead, places[at].batch[..], places[at].file))
  wrong.first_items(max_mistakes).map(at => {
    Mistake { place: places[at], chosen: judged[at].chosen, lead: judged[at].lead }
  })
}
