// Who may see which upload. Handlers look inside uploads only through these functions, and don't
// test the caller themselves.
import error
import server/http
import server/private_rows { Private, Reader }
import server/saved_state { Tx }
import ./state { State, Upload }

// Who is asking. The field is private, so that handlers can't read a row themselves.
pub check Viewer { reader: Reader }

pub fn viewer_for(caller: http.SignedIn<Text>) -> Viewer {
  claim result.reader.owner == caller.id

  Viewer { reader: private_rows.read_as(caller.id) }
}

// Who a change is for, which a handler can't set.
pub fn writer_for(tx: Tx) -> Viewer {
  claim result.reader.owner == tx.user_id

  Viewer { reader: private_rows.read_as(tx.user_id) }
}

// Someone else's upload gets 404, as if it didn't exist.
pub fn own_upload(state: State, viewer: Viewer, id: Str) -> Upload {
  claim if succeeds { state.uploads.row(id)?.owner == viewer.reader.owner }

  stored = error.found(state.uploads.get(id))
  error.found(stored.read(viewer.reader))
}
