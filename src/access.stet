// Who may do what. Handlers look inside rows only through these functions, and don't test the
// caller themselves.
import error
import server/api_keys
import server/http { SignedIn }
import server/members { Members }
import server/private_rows { Private, Reader }
import server/saved_state { Tx }
import ./arrivals { Arrival }
import ./audit { Approved }
import ./consent { Reusing, Unasked, Unmarking }
import ./design { Name }
import ./held_names
import ./live { Live }
import ./marks
import ./state { Draft, Kept, Release, State }

// Someone who works in a studio: its streamer or a helper.
pub check Crew { reader: Reader, member: Text }

// Anyone else gets 404, as if the studio didn't exist.
fn admit(state: State, member: Str, studio: Str) -> Crew {
  claim succeeds == (member == studio or state.helpers.has((studio, member)))
  claim if succeeds { result.reader.owner == studio and result.member == member }

  if not state.is_crew(member, studio) { fail error.not_found() }
  Crew { reader: private_rows.read_as(studio), member }
}

pub fn crew_for(state: State, caller: SignedIn<Text>, studio: Str) -> Crew {
  admit(state, caller.id, studio)
}

// Inside a change, this goes by whom the change is for, as the rules do.
pub fn crew_in_change(state: State, tx: Tx, studio: Str) -> Crew {
  admit(state, tx.user_id, studio)
}

pub fn Crew.studio(self) -> Str { @reader.owner }

// What only the streamer may do. The whole crew may read and edit the draft.
pub type Privilege = choose_helpers | release | manage_keys | unmark | reuse_marked_name

pub fn Crew.permit(self, privilege: Privilege) {
  claim succeeds == (@member == @reader.owner)

  if @member == @studio() { return }
  fail match privilege {
    :choose_helpers => error.forbidden("Only the streamer chooses helpers.", code: "streamer_only")
    :release => error.forbidden("Only the streamer changes what's live.", code: "streamer_only")
    :manage_keys => error.forbidden("Only the streamer manages keys.", code: "streamer_only")
    :unmark => error.forbidden("Only the streamer takes a mark off.", code: "streamer_only")
    :reuse_marked_name =>
      error.forbidden("Only the streamer reuses a marked source's old name.", code: "streamer_only")
  }
}

// A helper may leave.
pub fn Crew.permit_removal_of(self, helper: Str) {
  if helper != @member { @permit(:choose_helpers) }
}

// A studio starts with an empty draft, which isn't stored.
pub fn Crew.draft(self, state: State) -> Draft {
  row = state.drafts.get(@reader.owner) else return Draft {}
  opened(row, @reader)
}

// The one way to store a draft. It refuses a held name, then a mark that comes off, and then a full
// draft, whose refusal would otherwise hide that a name is held.
pub fn Crew.save_draft(
  self,
  edit state: State,
  take draft: Draft,
  unmarking: Unmarking,
  reusing: Reusing,
) {
  spec was = (old state).draft_of(@reader.owner)
  spec is_streamer = @member == @reader.owner
  claim succeeds
    == ((marks.edit_keeps_marks(was, old draft)
        or (is_streamer and unmarking.unmark == "true" and unmarking.revision == was.revision))
      and (held_names.displaces_no_marked(was, (old draft).design) or is_streamer)
      and (reusing.reuse == "true"
        or every holder: Name { not held_names.displaces(was, (old draft).design, holder) })
      and (old draft).design.is_within_quota())

  claim if fails { identical(state, old state) }
  claim if succeeds {
    identical(state.drafts.row(@reader.owner), some(Private(@reader.owner, old draft)))
      and state.drafts.differs_only_at(old state.drafts, @reader.owner)
  }

  before = @draft(state)
  @permit_held_names(before, draft, reusing)
  @permit_unmarking(before, draft, unmarking)
  if not draft.design.is_within_quota() {
    fail error.conflict("The draft has as many of those as it can hold.", code: "over_quota")
  }

  state.drafts.put(@reader.owner, Private(@reader.owner, draft))
}

fn Crew.permit_held_names(self, before: Draft, after: Draft, reusing: Reusing) {
  if not held_names.spares_marked_holders(before, after) { @permit(:reuse_marked_name) }
  if reusing.reuse == "true" { return }
  if held_names.displaced_holders(before, after.design).first() is some(holder) {
    fail Unasked.was_renamed(holder)
  }
}

fn Crew.permit_unmarking(self, before: Draft, after: Draft, unmarking: Unmarking) {
  if marks.edit_keeps_marks(before, after) { return }
  @permit(:unmark)
  if unmarking.unmark != "true" or unmarking.revision is none { fail Unasked.would_unmark }
  if unmarking.revision != before.revision { fail stale() }
}

pub fn stale() -> error.Error {
  error.conflict("The draft isn't at that revision. Look at it again.", code: "stale_revision")
}

pub fn Crew.live(self, state: State) -> Live? { read_live(state, @reader) }

pub fn Crew.kept(self, state: State, id: Str) -> Kept? { state.find_kept(@reader, id) }

pub fn Crew.kept_ids(self, state: State) -> List<Text> { state.kept_ids(@reader) }

pub fn Crew.live_id(self, state: State) -> Text? {
  state.releases.read(@reader.owner, row => opened(row, @reader).id)
}

pub fn Crew.go_live(
  self,
  edit state: State,
  approved: Approved,
  revision: Int,
  restored_from: Text?,
  arrival: Arrival,
  edit tx: Tx,
) -> Release {
  if state.is_superseded(@reader.owner, arrival) {
    fail error.conflict("A later request has changed what's on the air.", code: "superseded")
  }

  state.go_live(@reader, approved, revision, restored_from, arrival, edit tx)
}

pub fn Crew.withdraw(self, edit state: State, arrival: Arrival) { state.withdraw(@reader, arrival) }

// A broadcasting client isn't crew. It gets what its studio has on the air, and no way to read
// anything else.
pub fn live_for_key(state: State, members: Members, caller: SignedIn<Text>) -> Live? {
  claim if api_keys.team_of(members, caller) is some(studio) {
    is_live_in(state, studio, result)
  } else {
    result is none
  }

  studio = try api_keys.team_of(members, caller)
  read_live(state, private_rows.read_as(studio))
}

spec fn is_live_in(state: State, studio: Str, found: Live?) -> Bool {
  live = found else return state.release_of(studio) is none
  identical(some(live.release), state.release_of(studio)) and live.heeds(state.draft_of(studio))
}

// Every fetch comes here, so the draft is read where it is, and isn't copied.
fn read_live(state: State, reader: Reader) -> Live? {
  claim is_live_in(state, reader.owner, result)

  state.releases.read(reader.owner, row => {
    release = opened(row, reader)
    state.drafts.read(reader.owner, draft => Live(release, opened(draft, reader)))
      else Live(release, Draft {})
  })
}

// Whether the marks in the key's studio are still those that `live` was read with. That's more than
// a key may learn, so it only decides whether a fetch starts again.
pub fn is_up_to_date(state: State, members: Members, caller: SignedIn<Text>, live: Live) -> Bool {
  claim if result {
    api_keys.team_of(members, caller) is some(studio) and live.heeds(state.draft_of(studio))
  }

  studio = api_keys.team_of(members, caller) else return false
  reader = private_rows.read_as(studio)
  state.drafts.read(studio, draft => live.is_up_to_date(opened(draft, reader)))
    else live.is_up_to_date(Draft {})
}

fn opened<T>(row: Private<T>, reader: Reader) -> read T {
  row.read(reader) else panic("a row is private to its own studio")
}
