// Who may do what. Handlers look inside rows only through these functions, and don't test the
// caller themselves.
import error
import server/api_keys
import server/http { SignedIn }
import server/members { Members }
import server/private_rows { Private, Reader }
import server/saved_state { Tx }
import ./marks
import ./state { Draft, Release, State }

// Someone who works in a studio: its streamer or a helper.
pub check Crew { reader: Reader, member: Text }

// Anyone else gets 404, as if the studio didn't exist.
fn admit(state: State, member: Str, studio: Str) -> Crew {
  claim succeeds == (member == studio or state.helpers.has((studio, member)))
  claim if succeeds { result.reader.owner == studio and result.member == member }

  if not state.is_crew(member, studio) { fail error.not_found() }
  Crew { reader: private_rows.read_as(studio), member }
}

pub fn crew_for(state: State, caller: SignedIn<Text>, studio: Str) -> Crew {
  admit(state, caller.id, studio)
}

// Inside a change, this goes by whom the change is for, as the rules do.
pub fn crew_in_change(state: State, tx: Tx, studio: Str) -> Crew {
  admit(state, tx.user_id, studio)
}

pub fn Crew.studio(self) -> Str { @reader.owner }

// What only the streamer may do. The whole crew may read and edit the draft.
pub type Privilege = choose_helpers | release | manage_keys | unmark

pub fn Crew.permit(self, privilege: Privilege) {
  claim succeeds == (@member == @reader.owner)

  if @member == @studio() { return }
  fail match privilege {
    :choose_helpers => error.forbidden("Only the streamer chooses helpers.", code: "streamer_only")
    :release => error.forbidden("Only the streamer changes what's live.", code: "streamer_only")
    :manage_keys => error.forbidden("Only the streamer manages keys.", code: "streamer_only")
    :unmark => error.forbidden("Only the streamer takes a private mark off.", code: "streamer_only")
  }
}

// A helper may leave.
pub fn Crew.permit_removal_of(self, helper: Str) {
  if helper != @member { @permit(:choose_helpers) }
}

// A studio starts with an empty draft, which isn't stored.
pub fn Crew.draft(self, state: State) -> Draft {
  row = state.drafts.get(@reader.owner) else return Draft {}
  row.read(@reader) else panic("a row is private to its own studio")
}

pub fn Crew.save_draft(self, edit state: State, take draft: Draft) {
  if not marks.keeps_private(@draft(state).design, draft.design) { @permit(:unmark) }
  state.drafts.put(@reader.owner, Private(@reader.owner, draft))
}

pub fn Crew.release(self, state: State) -> Release? { read_release(state, @reader) }

// A broadcasting client isn't crew. It gets its studio's release, and no way to read anything else.
pub fn release_for_key(state: State, members: Members, caller: SignedIn<Text>) -> Release? {
  claim identical(
    result,
    if api_keys.team_of(members, caller) is some(studio) { state.release_of(studio) } else { none },
  )

  studio = try api_keys.team_of(members, caller)
  read_release(state, private_rows.read_as(studio))
}

fn read_release(state: State, reader: Reader) -> Release? {
  row = try state.releases.get(reader.owner)
  row.read(reader) else panic("a row is private to its own studio")
}
