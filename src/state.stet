// The stored data, and the rules that it follows. Rows are kept in memory, and each change is
// synced to a log on disk before its response is sent.
import server/private_rows { Private }
import server/saved_state { Tx }
import server/store
import ./corpus { Label }

// A team's id, and the id of one of its rows. A team is one account.
pub type Key = (Text, Text)

pub type FileName = Text where it.size <= 1_000
pub data File { name: FileName, label: Label, text: Text }

// The files of one upload.
pub data Batch { uploaded_at: Moment, files: List<File> }

pub data BatchIndexes { bytes_of_team: store.Index<Text> }

pub BatchIndexes is store.Indexes<Key, Private<Batch>> {
  fn add_keys(edit self, key: Key, stored: Private<Batch>) {
    files = stored.read_for_index(@bytes_of_team).files
    bytes = files.sum(file => file.name.size + file.label.size + file.text.size)
    @bytes_of_team.add_amount(key.0, bytes)
  }
}

const max_batches = 1_000
const max_batch_bytes_of_team = 64_000_000

pub type State {
  pub batches: store.Table<Key, Private<Batch>, store.InMemory, BatchIndexes> = store.Table(),
}

pub State is store.Tables

pub const database = saved_state.Database<State>.new()

// Deletes a removed team's rows. The library calls it as that team.
pub fn State.remove_member(edit self, edit tx: Tx, _member_id: Str) {
  State { batches: _ } = self  // A new table won't compile until it's listed here.
  _ = @batches.remove_range(:under(tx.user_id))
}

pub State is saved_state.Stored {
  keeps_members = true

  // This runs after every change, whichever route or job made it. If a rule is broken, nothing is
  // saved.
  fn rules(before: State, after: State, edit tx: Tx) {
    State { batches } = after  // A new table won't compile until it's listed here.

    only_own_batches = batches.all_changes(before.batches, ((team, _), _, row) => {
      team == tx.user_id and (row?.owner else team) == team
    })

    tx.guard_rule("a team can change only its own batches", only_own_batches)

    batches_are_fixed = batches.all_changes(
      before.batches,
      (_, old_row, new_row) => old_row is none or new_row is none,
    )

    tx.guard_rule("a batch is never edited", batches_are_fixed)

    batches_fit = batches.count_under(tx.user_id) <= max_batches
      and batches.sum_by(it => it.bytes_of_team, tx.user_id) <= max_batch_bytes_of_team

    tx.guard_rule(
      "a team's batches fit its quota",
      batches_fit,
      message: "A team can keep 1,000 batches, and 64 MB of files. Delete some first.",
    )
  }
}
