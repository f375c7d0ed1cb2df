// Who may do what. A team may do anything with its own rows, and nothing with another's. Handlers
// look inside rows only through these functions.

import server/private_rows { Private, Reader }
import server/saved_state { Tx }
import ./state { Key }

// Who is asking. The field is private, so that handlers can't read a row themselves.
pub check Viewer { reader: Reader }

// Who a change is for, which a handler can't set.
pub fn writer_for(tx: Tx) -> Viewer {
  claim result.reader.owner == tx.user_id

  Viewer { reader: private_rows.read_as(tx.user_id) }
}

pub fn Viewer.team(self) -> Str { @reader.owner }

// The key of one of the team's rows.
pub fn Viewer.key(self, id: Str) -> Key { (@team(), id) }
