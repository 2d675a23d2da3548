// Proves that an outsider learns nothing of a studio's draft or releases, even from a refusal, and
// that a broadcasting client learns nothing of past releases, or of a draft but what's withheld.
// Nothing calls this code.
import error
import server/api_keys
import server/http { SignedIn }
import server/members { Members }
import ./access
import ./film { Cue, Edition }
import ./live { Live }
import ./safety { Frame }
import ./state { Draft, Kept, State }

// Each way in which a route that only reads can look inside a row. main.stet rules out others.
pub type Look =
  | draft(studio: Text)
  | release(studio: Text)
  | live_id(studio: Text)
  | kept(studio: Text, id: Text)
  | kept_ids(studio: Text)
  | broadcast

type Seen =
  | draft(Draft)
  | live(Live?)
  | id(Text?)
  | kept(Kept?)
  | ids(List<Text>)
  | refused(error.Error)

fn seen_by(caller: SignedIn<Text>, look: Look, state: State, members: Members) -> Seen {
  look_at(caller, look, state, members) catch refusal { :refused(refusal) }
}

fn look_at(caller: SignedIn<Text>, look: Look, state: State, members: Members) -> Seen {
  match look {
    :draft(studio) => :draft(access.crew_for(state, caller, studio).draft(state))
    :release(studio) => :live(access.crew_for(state, caller, studio).live(state))
    :live_id(studio) => :id(access.crew_for(state, caller, studio).live_id(state))
    :kept(studio, id) => :kept(access.crew_for(state, caller, studio).kept(state, id))
    :kept_ids(studio) => :ids(access.crew_for(state, caller, studio).kept_ids(state))
    :broadcast => :live(access.live_for_key(state, members, caller))
  }
}

// `a` and `b` differ only in one studio's draft and releases, and whether it has them at all.
pub proof fn outsiders_cannot_tell(
  a: State,
  b: State,
  studio: Text,
  members: Members,
  caller: SignedIn<Text>,
  look: Look,
) {
  require identical(a.helpers, b.helpers)
  require a.drafts.differs_only_at(b.drafts, studio), a.releases.differs_only_at(b.releases, studio)
  require every key: (Text, Text) {
    key.0 == studio or identical(a.kept.row(key), b.kept.row(key))
  }

  require every other: Text {
    other == studio or a.kept.keys_in(:under(other)) == b.kept.keys_in(:under(other))
  }

  require caller.id != studio, a.helpers.row((studio, caller.id)) is none
  require api_keys.team_of(members, caller) != studio
  claim if seen_by(caller, look, a, members) returns in_a
      and seen_by(caller, look, b, members) returns in_b {
    identical(in_a, in_b)
  }
}

// `a` and `b` have the same live releases, and may differ in every other way, as in what they keep.
pub proof fn clients_see_the_same_release(
  a: State,
  b: State,
  members: Members,
  caller: SignedIn<Text>,
) {
  require identical(a.releases, b.releases)
  claim if access.live_for_key(a, members, caller) returns in_a
      and access.live_for_key(b, members, caller) returns in_b {
    identical(in_a?.release, in_b?.release)
  }
}

// What's kept makes no difference to a key, even to what's withheld.
pub proof fn clients_see_no_past_release(
  a: State,
  b: State,
  members: Members,
  caller: SignedIn<Text>,
) {
  require identical(a.releases, b.releases), identical(a.drafts, b.drafts)
  claim if access.live_for_key(a, members, caller) returns in_a
      and access.live_for_key(b, members, caller) returns in_b {
    identical(in_a, in_b)
  }
}

type Fetched = frames(List<Frame>) | refused(error.Error)

fn fetched(live: Live, cue: Cue, edition: Edition) -> Fetched {
  :frames(live.frames(cue, edition) catch refusal { return :refused(refusal) })
}

// Besides its release and what's withheld, a `Live` gives out only frames and refusals. They tell
// nothing more of the draft.
pub proof fn fetching_tells_only_what_is_withheld(a: Live, b: Live, cue: Cue, edition: Edition) {
  require identical(a.release, b.release)
  require a.is_withheld(cue, edition) == b.is_withheld(cue, edition)
  claim if fetched(a, cue, edition) returns in_a and fetched(b, cue, edition) returns in_b {
    identical(in_a, in_b)
  }
}
