// Releasing the draft. `check_release` can take seconds, so it runs outside the store's change.
// `commit_release` runs inside it, and makes sure that the draft is still the one that was checked.
// restoring.stet has the same two steps for a past release.
import json { Json }
import server/saved_state { Tx }
import ./access
import ./arrivals { Arrival }
import ./audit { Finding, Verdict }
import ./design { Name }
import ./selection { is_selection, select }
import ./state { Draft, Release, State }

// `revision` is the draft that the streamer looked at. `layouts` is all of them if it's left out.
pub data Wanted is Json { revision: Int, layouts: List<Name>? = none }

// The verdict on what's wanted of this draft.
pub type CheckedRelease { draft: Draft, wanted: Wanted, verdict: Verdict }
  claim if @verdict is :approved(approved) {
    is_selection(approved.design, @draft.design, @wanted.layouts)
      and not @draft.design.layouts.is_empty()
  }

pub fn check_release(draft: Draft, wanted: Wanted) -> CheckedRelease {
  claim if succeeds { identical(result.draft, draft) and result.wanted == wanted }

  chosen = select(draft.design, wanted.layouts, if_unknown: "The draft has no such layout.")
  CheckedRelease { draft, wanted, verdict: audit.judge(chosen) }
}

// How a release or a restore ends, once it has been checked.
pub type Outcome = live(Release) | refused(List<Finding>)

// `checked` is none if the draft wasn't at the wanted revision.
pub fn commit_release(
  edit state: State,
  edit tx: Tx,
  studio: Str,
  checked: CheckedRelease?,
  arrival: Arrival,
) -> Outcome {
  // What goes live is what was wanted, from the draft as it is now, at the revision that was named.
  claim if succeeds and result is :live(live) {
    state.has_released(old state, studio, live, none)
      and identical(state.release_of(studio), some(live))
      and checked is some(CheckedRelease { wanted, .. })
      and live.revision == wanted.revision
      and state.draft_of(studio).revision == wanted.revision
      and is_selection(live.design, state.draft_of(studio).design, wanted.layouts)
      and live.design.is_part_of(state.draft_of(studio).design)
      and state.drafts.row(studio)?.owner == studio
      and audit.is_safe(live.design)
  }

  claim if succeeds and result is :live(_) {
    state.has_obeyed(old state, studio, arrival) and state.is_current(old state, studio)
  }

  // The streamer can always release an approved draft that hasn't changed, unless a later request
  // of theirs has been obeyed, and nobody else can.
  claim (succeeds and result is :live(_))
    == (tx.user_id == studio
      and checked is some(CheckedRelease { draft, wanted, verdict: :approved(_) })
      and (old state).draft_of(studio) == draft
      and draft.revision == wanted.revision
      and not (old state).is_superseded(studio, arrival))

  claim (succeeds and result is :live(_)) or identical(state, old state)
  claim state.releases.differs_only_at(old state.releases, studio)
    and identical(state.drafts, old state.drafts)
    and identical(state.helpers, old state.helpers)

  crew = access.crew_in_change(state, tx, studio)
  crew.permit(:release)
  CheckedRelease { draft, wanted, verdict } = checked else fail access.stale()
  if draft.revision != wanted.revision or crew.draft(state) != draft { fail access.stale() }
  match verdict {
    :refused(findings) => :refused(findings)
    :approved(approved) =>
      :live(crew.go_live(edit state, approved, draft.revision, none, arrival, edit tx))
  }
}
