// Proves that asking for a batch, a model or a report by its id, or for a key's first reply,
// reveals nothing about other teams. Nothing calls this code. The lists and the writes aren't
// covered, so main.tests compares those.
import error
import server/private_rows { Private }
import ./access { Viewer }
import ./batch_routes { BatchDetail }
import ./corrections { Corrections }
import ./mistakes
import ./model { Model }
import ./model_routes { ModelDetail }
import ./receipts { KeyedUpload }
import ./report { Mistake }
import ./report_routes
import ./state { Batch, BatchSummary, Key, ModelEntry, Receipt, ReportStatus, State }

// `use_model` is all that classifying, the export and the top tokens read. The table of mistakes
// reads a report, and then the file of each mistake.
pub type Read =
  | show_batch(model_id: Text?)
  | show_model
  | use_model
  | show_report
  | show_mistake(Mistake)
  | repeat_upload(KeyedUpload)

type Outcome =
  | batch(BatchDetail)
  | model(ModelDetail)
  | counts(Frozen<Model>)
  | report(ReportStatus)
  | mistake(mistakes.Row)
  | repeat(BatchSummary)
  | refused(error.Error)

fn outcome_of(state: State, viewer: Viewer, asked: Read, id: Str) -> Outcome {
  {
    match asked {
      :show_batch(model_id) => Outcome.batch(batch_routes.detail(state, viewer, id, model_id))
      :show_model => Outcome.model(model_routes.detail(state, viewer, id))
      :use_model => Outcome.counts(viewer.ready_model(state, id))
      :show_report => Outcome.report(report_routes.status_of(state, viewer, id))
      :show_mistake(mistake) => Outcome.mistake(report_routes.row_for(state, viewer, id, mistake))
      :repeat_upload(sent) => Outcome.repeat(receipts.first_reply(state, viewer, sent))
    }
  } catch refusal {
    :refused(refusal)
  }
}

// Adding, changing or removing another team's rows changes no answer and no refusal.
pub fn other_teams_change_no_reply(
  edit state: State,
  viewer: Viewer,
  asked: Read,
  id: Str,
  other: Key,
  batch: Private<Batch>?,
  entry: Private<ModelEntry>?,
  status: Private<ReportStatus>?,
  corrected: Private<Corrections>?,
  receipt: Private<Receipt>?,
) -> ProofOnly<Bool> fails nothing {
  claim result

  if other.0 == viewer.team() { return proof_only(true) }
  before = outcome_of(state, viewer, asked, id)
  if batch is some(row) { state.batches.put(other, row) } else { state.batches.remove(other) }
  if entry is some(row) { state.models.put(other, row) } else { state.models.remove(other) }
  if status is some(row) { state.reports.put(other, row) } else { state.reports.remove(other) }
  if receipt is some(row) { state.receipts.put(other, row) } else { state.receipts.remove(other) }
  if corrected is some(row) {
    state.corrections.put(other, row)
  } else {
    state.corrections.remove(other)
  }

  after = outcome_of(state, viewer, asked, id)
  proof_only(identical(before, after))
}
