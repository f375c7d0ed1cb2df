// Reads an upload's form as labeled files, or says what's wrong with it.
import error
import multipart
import ./corpus { has_nul, Label, label_fault }
import ./state { File, FileName }

// Pairs the first `label` field with the first file, the second with the second, and so on.
pub fn labeled_files(form: multipart.Form) -> List<File> {
  claim if succeeds {
    result.size == form.files.size and result.size >= 1 and every at, file in result {
      file.text.bytes == form.files[at].content
        and form.fields.get_all("label").get(at) == file.label
    }
  }

  labels = form.fields.get_all("label")

  // A part that has no file name arrives as a field, and ignoring it would lose a file.
  if labels.size != form.fields.all.size {
    fail error.bad_request("Send only label fields, and files that have names.", code: "bad_field")
  }

  if form.files.is_empty() {
    fail error.bad_request("Send at least one file.", code: "no_files")
  }

  if labels.size != form.files.size {
    fail error.bad_request("Send one label field for each file.", code: "unpaired_labels")
  }

  var files = List<File>()
  for at, file in form.files { files.push(labeled_file(at + 1, labels[at], file)) }
  files
}

fn labeled_file(number: Int, label: Str, file: multipart.UploadedFile) -> File {
  File {
    name: FileName.of(file.header.client_file_name)
      else fail error.bad_request("File {number}'s name is over 1,000 bytes.", code: "bad_name"),
    label: new_label(number, label),
    text: new_text(number, file.content),
  }
}

pub fn new_label(number: Int, sent: Str) -> Label {
  label = Label.of(sent) else fail error.bad_request(
    "Label {number} must be 1 to 100 bytes, with no control characters or spaces at its ends.",
    code: "bad_label",
  )

  if label_fault(label) is some(fault) {
    fail error.bad_request("Label {number} {fault.problem}.", code: "bad_label")
  }

  label
}

fn new_text(number: Int, content: [u8]) -> Str {
  text =
    content.utf8() else fail error.bad_request("File {number} isn't UTF-8 text.", code: "not_text")

  if has_nul(text) {
    fail error.bad_request("File {number} has a NUL byte, so it may be UTF-16.", code: "not_text")
  }

  text
}
