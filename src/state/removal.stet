// Removing the rows of a team that has left, a few at a time.
part of state

// Other writers wait for a change, and a model has an index entry for each of its batches.
const max_removed_at_once = 5
const max_receipts_removed_at_once = 200

fn removal_rules(before: State, after: State, edit tx: Tx) {
  tx.guard_rule(
    "a change removes only a few rows",
    before.rows_of(tx.user_id) - after.rows_of(tx.user_id) <= max_removed_at_once,
  )
}

// A batch and its corrections count as one.
fn State.rows_of(self, team: Str) -> Int {
  @batches.count_under(team) + @models.count_under(team) + @reports.count_under(team)
}

// Deletes a few of a removed team's rows, and returns false once they're all gone. The library
// calls it as that team.
pub fn State.remove_some_rows(edit self, edit tx: Tx, _member_id: Str) -> Bool {
  claim every key: Key {
    if key.0 == tx.user_id {
      (@models.row(key) is none or (result and identical(@models.row(key), (old @models).row(key))))
        and (@batches.row(key) is none
          or (result and identical(@batches.row(key), (old @batches).row(key))))
        and (@reports.row(key) is none
          or (result and identical(@reports.row(key), (old @reports).row(key))))
    } else {
      identical(@models.row(key), (old @models).row(key))
        and identical(@batches.row(key), (old @batches).row(key))
        and identical(@reports.row(key), (old @reports).row(key))
    }
  }

  claim every key: Key {
    if @batches.row(key) is none and (old @batches).row(key) is not none {
      @corrections.row(key) is none
    } else {
      identical(@corrections.row(key), (old @corrections).row(key))
    }
  }

  claim every key: Key {
    if key.0 == tx.user_id {
      @receipts.row(key) is none
        or (result and identical(@receipts.row(key), (old @receipts).row(key)))
    } else {
      identical(@receipts.row(key), (old @receipts).row(key))
    }
  }

  // A new table won't compile until it's listed here.
  State { batches: _, models: _, reports: _, corrections: _, receipts: _ } = self

  removed = @receipts.remove_range(:under(tx.user_id), max_receipts_removed_at_once)
  if removed.size >= max_receipts_removed_at_once { return true }

  // The order matters, since a report needs its model, and a model needs its batches.
  var room = max_removed_at_once
  room -= @reports.remove_range(:under(tx.user_id), room).size
  if room <= 0 { return true }
  room -= @models.remove_range(:under(tx.user_id), room).size
  if room <= 0 { return true }
  left = @batches.keys_in(:under(tx.user_id))
  for key in left.first_items(room) {
    @batches.remove(key)
    @corrections.remove(key)
  }

  left.size >= room
}
