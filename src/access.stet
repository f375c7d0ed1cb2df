// Who may do what. A team may do anything with its own rows, and nothing with another's. Handlers
// look inside rows only through these functions.

import error
import server/http
import server/private_rows { Private, Reader }
import server/saved_state { Operator, Tx }
import ./corrections { Corrections }
import ./model { Model }
import ./state { CorrectedBatch, Key, ModelEntry, Receipt, ReportStatus, State }

// Who is asking. The field is private, so that handlers can't read a row themselves.
pub check Viewer { reader: Reader }

pub fn viewer_for(caller: http.SignedIn<Text>) -> Viewer {
  claim result.reader.owner == caller.id

  Viewer { reader: private_rows.read_as(caller.id) }
}

// Who a change is for, which a handler can't set.
pub fn writer_for(tx: Tx) -> Viewer {
  claim result.reader.owner == tx.user_id

  Viewer { reader: private_rows.read_as(tx.user_id) }
}

// Background work that's done for `team`. Routes are never given the Operator.
pub fn worker_for(_operator: Operator, team: Str) -> Viewer {
  claim result.reader.owner == team

  Viewer { reader: private_rows.read_as(team) }
}

pub fn Viewer.team(self) -> Str { @reader.owner }

// The key of one of the team's rows.
pub fn Viewer.key(self, id: Str) -> Key { (@team(), id) }

// Returns none if the row is another team's, so that a rule can refuse the change that made it.
pub fn Viewer.open<T>(self, stored: Private<T>) -> read T? {
  claim if result is not none { stored.owner == @reader.owner }

  stored.read(@reader)
}

// Opens a row that was found under one of the team's keys. `State.rules` lets nobody else's be
// there, so that would be a bug. Another team's id just finds no row, as if it didn't exist.
pub fn Viewer.own<T>(self, stored: Private<T>) -> read T {
  @open(stored) else panic("a row under a team's key is that team's")
}

// Returns what `use` makes of a batch, which is too large to copy. One that's missing gets 404.
pub fn Viewer.with_batch<R: Owned>(self, state: State, id: Str, use: fn(CorrectedBatch) -> R) -> R {
  error.found(state.batches.read(@key(id), stored => {
    @with_corrections(state, id, it => use(CorrectedBatch {
      uploaded: @own(stored),
      corrections: it,
    }))
  }))
}

// Returns what `use` makes of a batch's corrections, which are empty until it has had one.
pub fn Viewer.with_corrections<R: Owned>(
  self,
  state: State,
  id: Str,
  use: fn(Corrections) -> R,
) -> R {
  state.corrections.read(@key(id), stored => use(@own(stored))) else use(Corrections {})
}

// A missing model gets 404 too.
pub fn Viewer.model(self, state: State, id: Str) -> ModelEntry {
  stored = error.found(state.models.get(@key(id)))
  @own(stored)
}

pub fn Viewer.ready_model(self, state: State, id: Str) -> Frozen<Model> {
  match @model(state, id).status {
    :ready(trained) => trained.model.value
    :pending => fail error.conflict("This model hasn't been trained yet.", code: "pending")
    :failed(_) => fail error.conflict("This model's training failed.", code: "training_failed")
  }
}

// Returns none if the team has no model with this id, or hasn't asked for its report.
pub fn Viewer.report(self, state: State, id: Str) -> ReportStatus? {
  stored = try state.reports.get(@key(id))
  copy @own(stored)
}

pub fn Viewer.receipt(self, state: State, key_hash: Str) -> Receipt? {
  stored = try state.receipts.get(@key(key_hash))
  copy @own(stored)
}
