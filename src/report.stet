// How well a model sorts its own files, and which ones it gets wrong.
import json { Json }
import ./corpus { LabeledText }
import ./judging { Judged, judge, Units, units_in_one }
import ./model { Model }

// `chosen` is the number of files that went to this label.
pub data LabelResult { label: Text, files: Int, right: Int, chosen: Int }
pub data Confusion { label: Text, chosen: Text, files: Int }
pub data LeadResult { at_least: Int, files: Int, right: Int }

pub data Summary is Json {
  files: Int,
  right: Int,
  labels: List<LabelResult>,
  confusions: List<Confusion>,
  leads: List<LeadResult>,
}

// A file's batch, and its number in that batch, from 1.
pub data Place { batch: Text, file: Int }

// The file's name and label stay in its batch. A name can be long, and a report is under no quota.
pub data Mistake { place: Place, chosen: Text, lead: Units }

pub data Report { summary: Summary, mistakes: List<Mistake> }

const max_work = 250_000_000
const max_confusions = 100
const max_mistakes = 1_000
const lead_steps = [1, 2, 5, 10]

// Judging looks at each file and each token once for every label.
pub fn is_too_large(model: Model) -> Bool {
  files_and_tokens = model.labels.map((_, tally) => tally.files + tally.total).sum()
  files_and_tokens * model.labels.size > max_work
}

// `files` are those that the model was trained on, and `places` says where each one is. Returns
// none if they all have one text.
pub fn build(model: Model, files: [LabeledText], places: [Place]) -> Report? {
  require places.size == files.size

  judged = try judge(model, files)
  Report {
    summary: summarize(model.labels.keys().sorted(), judged),
    mistakes: worst_mistakes(judged, places),
  }
}

fn summarize(labels: [Text], judged: [Judged]) -> Summary {
  Summary {
    files: judged.size,
    right: judged.count(file => file.is_right()),
    labels: labels.map(label => label_result(label, judged)),
    confusions: commonest_confusions(judged),
    leads: lead_steps.map(at_least => lead_result(at_least, judged)),
  }
}

fn label_result(label: Str, judged: [Judged]) -> LabelResult {
  LabelResult {
    label,
    files: judged.count(file => file.label == label),
    right: judged.count(file => file.label == label and file.is_right()),
    chosen: judged.count(file => file.chosen == label),
  }
}

fn lead_result(at_least: Int, judged: [Judged]) -> LeadResult {
  least = i128(at_least) * units_in_one
  LeadResult {
    at_least,
    files: judged.count(file => file.lead >= least),
    right: judged.count(file => file.lead >= least and file.is_right()),
  }
}

fn commonest_confusions(judged: [Judged]) -> List<Confusion> {
  var counts = Map<(Str, Str), Int>()
  for file in judged {
    if not file.is_right() { counts.increment((file.label, file.chosen)) }
  }

  var kinds = counts.entry_list()
  kinds.sort_by(kind => (-kind.value, kind.key))
  kinds.first_items(max_confusions).map(kind => {
    Confusion { label: kind.key.0, chosen: kind.key.1, files: kind.value }
  })
}

fn worst_mistakes(judged: [Judged], places: [Place]) -> List<Mistake> {
  var wrong = List<Int>()
  for at, file in judged {
    if not file.is_right() { wrong.push(at) }
  }

  wrong.sort_by(at => (-judged[at].lead, places[at].batch[..], places[at].file))
  wrong.first_items(max_mistakes).map(at => {
    Mistake { place: places[at], chosen: judged[at].chosen, lead: judged[at].lead }
  })
}
