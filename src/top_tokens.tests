import ./corpus { LabeledText }
import ./fixtures { trained_on }

fn lines_for(files: List<LabeledText>, limit: Size) -> List<Text> {
  trained = trained_on(files)
  var rows = sheet(trained, trained.labels.keys(), limit)
  text = rows.take_text()
  text.replace(`"`, "").lines()[1..].map(line => copy line)
}

test "tokens are ranked by count, and then by name" {
  files = [
    LabeledText { label: "bug", text: "slow crash app crash" },
    LabeledText { label: "empty", text: "" },
    LabeledText { label: "spam", text: "win" },
  ]

  // These are the logarithms of 3/8, 2/8 and 2/5.
  expect lines_for(files, 2) == [
    "bug,1,crash,2,-0.980829253012",
    "bug,2,app,1,-1.386294361120",
    "spam,1,win,1,-0.916290731874",
  ]
}

test "a model with no tokens has no rows" {
  expect lines_for([LabeledText { label: "bug", text: "?" }], 20).is_empty()
}

test "a spreadsheet won't run a label, or turn a token into a number" {
  expect lines_for([LabeledText { label: "=1+1", text: "007" }], 20)
    == ["'=1+1,1,'007,1,0.000000000000"]
}
