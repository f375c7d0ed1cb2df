// The only way for other modules to read a saved file, so that none can overlook its correction.
// They name a file by its number, from 1, and only this part knows its position.
part of state

pub data CorrectedBatch { uploaded: read Batch, corrections: read Corrections }
pub data CorrectedFile { name: Str, label: Label, text: Str }

// Returns none if the batch has no file with this number.
pub fn CorrectedBatch.file(self, number: Int, as_of: AsOf) -> CorrectedFile? {
  if 1 <= number <= @uploaded.file_count() { @corrected_file(number, as_of) } else { none }
}

// Returns what `use` makes of each file, in order.
pub fn CorrectedBatch.map_files<R: Owned>(
  self,
  as_of: AsOf,
  use: fn(take CorrectedFile) -> R,
) -> List<R> {
  List.filled_by(@uploaded.file_count(), at => use(@corrected_file(at + 1, as_of)))
}

// Returns the batch's corrections with this one added. `model_ids` are all of the models that use
// it.
pub fn CorrectedBatch.corrections_with(
  self,
  number: Int,
  take correction: Correction,
  model_ids: [Text],
) -> Corrections {
  var corrected = copy @corrections
  corrected.add(number, @uploaded_file(number).label, correction, model_ids)
  corrected
}

fn CorrectedBatch.corrected_file(self, number: Int, as_of: AsOf) -> CorrectedFile {
  File { name, label, text } = @uploaded_file(number)
  CorrectedFile { name, label: @corrections.label_of(number, label, as_of), text }
}

fn CorrectedBatch.uploaded_file(self, number: Int) -> read File {
  @uploaded.files.value[number - 1]
}
