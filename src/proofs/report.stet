// The lemmas behind report.stet's claims.
part of report

proof fn labels_add_up(model: Model, files: [LabeledText], judged: [Judged]) {
  require is_model_of(model, files), are_judged_from(judged, model, files)

  names = model.labels.keys().sorted()
  claim names.sum(name => judged.count(file => file.label == name)) == judged.size
  claim names.sum(name => judged.count(file => file.chosen == name)) == judged.size
  claim names.sum(name => judged.count(file => file.label == name and file.chosen == file.label))
    == judged.count(file => file.chosen == file.label)
  claim every name in names {
    judged.count(file => file.label == name) == files.count(file => file.label == name)
  }

  prove every file in files { model.labels.has(file.label) }
  prove every at, file in judged { names.has(file.label) and names.has(file.chosen) } by {
    prove files[at].label == file.label
  }

  prove judged.map(file => file.label) == files.map(file => file.label[..])
  counts_add_up(judged, names)
}

proof fn counts_add_up(judged: [Judged], names: [Text]) {
  require names.all_distinct(name => name)

  claim names.sum(name => judged.count(file => file.label == name))
    == judged.count(file => names.has(file.label))
  claim names.sum(name => judged.count(file => file.chosen == name))
    == judged.count(file => names.has(file.chosen))
  claim names.sum(name => judged.count(file => file.label == name and file.chosen == file.label))
    == judged.count(file => names.has(file.label) and file.chosen == file.label)

  if not names.is_empty() { counts_add_up(judged, names[..names.size - 1]) }
}

proof fn order_leaves_confusions(one: List<Judged>, other: List<Judged>) {
  require is_permutation(one, other)

  claim if commonest_confusions(one) returns a and commonest_confusions(other) returns b { a == b }

  if confusion_counts(one) returns a and confusion_counts(other) returns b {
    prove every kind: (Str, Str) { files_confused(one, kind) == files_confused(other, kind) }
    prove a == b
    permutation_of_equal_maps(a, b)
    permutation_map(a.entry_list(), b.entry_list(), ranking)
    rankings_sort_the_same(a.entry_list().map(ranking), b.entry_list().map(ranking))
  }
}

proof fn rankings_sort_the_same(a: List<(Int, Str, Str)>, b: List<(Int, Str, Str)>) {
  require is_permutation(a, b)

  claim identical(a.sorted(), b.sorted())
}

proof fn summary_adds_up(summary: Summary, names: List<Text>, judged: List<Judged>) {
  require is_summary_of(summary, names, judged)

  claim summary.labels.sum(each => each.files)
    == names.sum(name => judged.count(file => file.label == name))
  claim summary.labels.sum(each => each.chosen)
    == names.sum(name => judged.count(file => file.chosen == name))
  claim summary.labels.sum(each => each.right)
    == names.sum(name => judged.count(file => file.label == name and file.chosen == file.label))
  claim every each in summary.labels { names.has(each.label) and counts_label(each, judged) }

  // Each entry goes with one name, and has that name's counts.
  prove summary.labels.map(each => each.label) == names
  prove every each in summary.labels { counts_label(each, judged) }
}

proof fn summaries_agree(
  a: Summary,
  b: Summary,
  names: List<Text>,
  one: List<Judged>,
  other: List<Judged>,
) {
  require is_permutation(one, other), is_summary_of(a, names, one), is_summary_of(b, names, other)

  claim a == b

  order_leaves_confusions(one, other)

  // Both have the same labels and steps, and a count doesn't depend on the files' order.
  prove every at in 0..names.size { a.labels[at] == b.labels[at] }
  prove a.leads.size == 4 and b.leads.size == 4
  prove every at in 0..4 { a.leads[at] == b.leads[at] } by {
    prove a.leads[at].at_least == b.leads[at].at_least
    prove counts_leads(a.leads[at], one) and counts_leads(b.leads[at], other)
  }
}
