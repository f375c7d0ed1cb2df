import ./corpus { LabeledText }
import ./fixtures { trained_on }

fn export_of(files: List<LabeledText>) -> Text { export(trained_on(files)) }

// Auditors keep fingerprints, so these bytes mustn't change from one release to the next.
test "an export has fixed bytes, and its fingerprint is what sha256sum prints for them" {
  exported = export_of([
    LabeledText { label: "spam", text: "ÉTÉ app" },
    LabeledText { label: "bug", text: "crash crash app" },
    LabeledText { label: "bug", text: "Crash" },
  ])

  expect exported
    == `{"vocabulary_size":3,"labels":[{"label":"bug","files":2,"tokens":4,"counts":{"app":1,"crash":3}},{"label":"spam","files":1,"tokens":2,"counts":{"app":1,"été":1}}]}`
  expect fingerprint(exported) == "0aeaa1e8b472cc08cd4920a3c7dba65564f83a2a57db25d3261a824f47484fa9"
}

test "files that give the same counts have the same export" (first: Text, second: Text) {
  expect export_of([LabeledText { label: "bug", text: "{first} {second}" }])
    == export_of([LabeledText { label: "bug", text: "{second} {first}" }])
}
