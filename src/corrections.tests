type Category = bug | billing | spam
type Number = Int where 1 <= it <= 2
type Step = correct(Number, Category) | ask_for_model | delete_model(u8)

const uploaded: List<Label> = ["bug", "billing"]

// The slow way gives each model a copy of the labels.
test "a model keeps the labels that its files had when it was asked for" (steps: List<Step>) {
  var corrections = Corrections {}, labels = copy uploaded
  var models = List<(Text, List<Label>)>()
  for at, step in steps {
    id = at.zero_pad(8)
    match step {
      :correct(number, category) => {
        correction = Correction { id, label: category.name }
        corrections.add(number, uploaded[number - 1], correction, models.map(model => model.0))
        labels[number - 1] = category.name
        expect corrections.of_file.value.get(number) is some(kept) and kept.size <= models.size + 1
      }
      :ask_for_model => models.push((id, labels))
      :delete_model(which) => if models.size > 0 { _ = models.remove(Int(which) % models.size) }
    }

    expect corrections.added_bytes == labels.sum(it => it.size) - uploaded.sum(it => it.size)
    for number in 1..=2 {
      expect (corrections.latest(number) else uploaded[number - 1]) == labels[number - 1]
      for (model_id, then) in models {
        expect (corrections.seen_by(model_id, number) else uploaded[number - 1]) == then[number - 1]
      }
    }
  }
}

test "a label that no model sees any more is dropped at the file's next correction" {
  var corrections = Corrections {}
  corrections.add(1, "bug", Correction { id: "1", label: "a" }, [])
  corrections.add(1, "bug", Correction { id: "3", label: "b" }, ["2"])
  corrections.add(1, "bug", Correction { id: "5", label: "c" }, ["2", "4"])
  corrections.add(1, "bug", Correction { id: "6", label: "d" }, ["4"])
  expect corrections.of_file.value.get(1)?.map(kept => kept.label) == ["b", "d"]
}
