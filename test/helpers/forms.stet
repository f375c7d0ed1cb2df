// Makes the forms that the scripts upload.
import multipart

pub const label_count = 500
pub const words_per_label = 2_000

// No two labels share a word. Each word takes 8 bytes with its space.
pub fn words_of(label: Int) -> Text {
  List.filled_by(words_per_label, i => "{1_000_000 + label * words_per_label + i}").join(" ")
}

// Each file is a label and a text.
pub fn form_of(files: [(Text, Text)]) -> multipart.EncodedForm {
  var parts = List<multipart.Part>()
  for (label, text) in files {
    parts.extend([:field("label", label), :file("file", "a.txt", "text/plain", text)])
  }

  multipart.encode(parts)
}

// Returns a batch of this many files, each of this many bytes.
pub fn form_of_size(file_count: Int, bytes: Int) -> multipart.EncodedForm {
  form_of(List.filled(file_count, ("bug", "x".repeat(bytes))))
}

// Returns a batch with a file for each of the labels from `first` up to `end`. Spaces pad each
// file to 18 KB without adding a count, so that seven of the largest nearly fill a team's 64 MB.
pub fn form_of_labels(first: Int, end: Int) -> multipart.EncodedForm {
  form_of(List.filled_by(end - first, at => {
    ("label {first + at}", words_of(first + at) + " ".repeat(2_000))
  }))
}

// This has 9 MB of files, with as many labels and counts as a model may have.
pub fn largest_form() -> multipart.EncodedForm { form_of_labels(0, label_count) }
