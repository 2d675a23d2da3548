// Who may do what. Handlers look inside rows only through these functions, and don't test the
// caller themselves.
import error
import server/http { SignedIn }
import server/private_rows { Private, Reader }
import server/saved_state { Tx }
import ./state { Draft, State }

// Someone who works in a studio.
pub check Crew { reader: Reader }

// Anyone else gets 404, as if the studio didn't exist.
fn admit(member: Str, studio: Str) -> Crew {
  claim if succeeds { result.reader.owner == studio and studio == member }

  if studio != member { fail error.not_found() }
  Crew { reader: private_rows.read_as(studio) }
}

pub fn crew_for(caller: SignedIn<Text>, studio: Str) -> Crew { admit(caller.id, studio) }

// Inside a change, this goes by whom the change is for, as the rules do.
pub fn crew_in_change(tx: Tx, studio: Str) -> Crew { admit(tx.user_id, studio) }

// A studio starts with an empty draft, which isn't stored.
pub fn Crew.draft(self, state: State) -> Draft {
  row = state.drafts.get(@reader.owner) else return Draft {}
  row.read(@reader) else panic("a row is private to its own studio")
}

pub fn Crew.save_draft(self, edit state: State, take draft: Draft) {
  state.drafts.put(@reader.owner, Private(@reader.owner, draft))
}
