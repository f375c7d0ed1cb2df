// Deleting is a team's only way to make room, so it has to work however full the server is.
//
// While the store is rewriting its journal, it has each change copy some rows first. A full server
// has no room to copy a large one, so that change is stopped before it begins. Once two have been,
// the store puts the rewrite off, and so a third try gets through.
import error
import tasks
import server/config
import server/http { Request, Response, SignedIn }
import server/saved_state { Edit, Tx }
import ./state { database, State }

// Use this in place of `database.write`, for a change that only removes rows.
pub fn write(request: Request, caller: SignedIn<Text>, remove: Edit<State, Response>) -> Response {
  first_try = unless_stopped(() => {
    database.write(request, caller, (state, tx) => even_if_full(edit state, edit tx, remove))
  })

  if first_try is some(response) { return response }

  second_try = unless_stopped(() => try_again(caller, remove))
  if second_try is some(response) { return response }

  // By now the store has put its rewrite off.
  try_again(caller, remove)
}

// A request may make only one write, so this doesn't save its idempotency key.
fn try_again(caller: SignedIn<Text>, remove: Edit<State, Response>) -> Response {
  database.change(caller, (state, tx) => even_if_full(edit state, edit tx, remove))
}

fn even_if_full(edit state: State, edit tx: Tx, remove: Edit<State, Response>) -> Response {
  tx.allow_when_full()
  remove(edit state, edit tx)
}

// Returns none if it ran out of memory, and had done nothing.
fn unless_stopped(attempt: concurrent fn() -> Response fails error.Error) -> Response? {
  tasks.isolated(attempt) catch tasks.StopReport(stop) {
    if stop.reason is :memory and not stop.had_side_effect { return none }
    fail error.outcome_unknown("a deletion was stopped", :other, :app)
  }
}

// Call this before serving. The store may leave a rewrite to the first writes after a start. On a
// full server those would be stopped, but nothing limits main's memory.
pub fn rewrite_journal_if_full() {
  largest_row = saved_state.Options {}.max_change_bytes
  if config.has_memory_for_growth(largest_row) { return }
  database.erase_removed_data() catch e { Log.line("the journal wasn't rewritten: {e}") }
}
