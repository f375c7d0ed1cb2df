// Makes files and models for the tests that need no server.
import ./corpus { LabeledText }
import ./model { Model, train }

// Each file is a label and a text.
pub fn labeled(files: [(Str, Str)]) -> List<LabeledText> {
  files.map(((label, text)) => LabeledText { label, text })
}

pub fn trained_on(files: [LabeledText]) -> Model {
  train(files, Int.max_value()) else panic("there's no limit")
}
