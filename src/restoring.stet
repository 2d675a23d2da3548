// Going back to a past release, in the same two steps as releasing.stet. `check_restore` runs
// outside the store's change, and `commit_restore` makes sure that its marks are still the same.
import error
import server/saved_state { Tx }
import ./access
import ./arrivals { Arrival }
import ./audit { Verdict }
import ./design { Name }
import ./draft_marks
import ./film { Cue, Edition }
import ./releasing { Outcome }
import ./safety { Frame, Marks }
import ./selection { is_selection, select }
import ./state { Draft, Release, State }

// The verdict on these layouts of a past release, by its own marks and by `late_marks`.
pub type CheckedRestore {
  original: Release,
  layouts: List<Name>?,
  late_marks: Marks,
  verdict: Verdict,
}
  claim if @verdict is :approved(approved) {
    is_selection(approved.design, @original.design, @layouts)
      and audit.hides(approved.design, @late_marks)
  }

pub fn check_restore(original: Release, draft: Draft, layouts: List<Name>?) -> CheckedRestore {
  claim if succeeds {
    identical(result.original, original)
      and result.layouts == layouts
      and result.late_marks == draft_marks.added_since(original, draft)
  }

  chosen = select(original.design, layouts, if_unknown: "That release has no such layout.")
  late_marks = draft_marks.added_since(original, draft)
  CheckedRestore { original, layouts, late_marks, verdict: audit.judge(chosen, late_marks) }
}

// `checked` is none if the release wasn't kept. Returns none if the check is out of date.
pub fn commit_restore(
  edit state: State,
  edit tx: Tx,
  studio: Str,
  id: Str,
  checked: CheckedRestore?,
  arrival: Arrival,
) -> Outcome? {
  claim if succeeds and result is some(:live(live)) {
    state.has_released(old state, studio, live, id)
  }

  claim if succeeds and result is some(:live(_)) { state.has_obeyed(old state, studio, arrival) }

  // What goes live is the chosen layouts of the release that was named, at its revision.
  claim if succeeds and result is some(:live(live)) {
    checked is some(CheckedRestore { layouts, .. })
      and (old state).kept_of(studio, id) is some(original)
      and live.revision == original.revision
      and is_selection(live.design, original.design, layouts)
      and live.design.is_part_of(original.design)
      and audit.is_safe(live.design)
  }

  claim if succeeds and result is some(:live(live)) {
    exposes_nothing(live, state.draft_of(studio))
  }

  // Only the streamer can, and nothing stops them but the draft's private marks or a later request.
  claim (succeeds and result is some(:live(_)))
    == (tx.user_id == studio
      and checked is some(CheckedRestore { original, late_marks, verdict: :approved(_), .. })
      and is_still_so(original, late_marks, old state, studio, id)
      and not (old state).is_superseded(studio, arrival))

  claim (succeeds and result is some(:live(_))) or identical(state, old state)
  claim if succeeds and result is some(:live(_)) { state.is_current(old state, studio) }

  crew = access.crew_in_change(state, tx, studio)
  crew.permit(:release)
  kept = error.found(crew.kept(state, id))
  CheckedRestore { original, layouts, late_marks, verdict } = try checked
  if kept.release != original { return none }
  draft = crew.draft(state)
  if draft_marks.added_since(original, draft) != late_marks { return none }
  match verdict {
    :refused(findings) => :refused(findings)
    :approved(approved) => {
      live = crew.go_live(edit state, approved, original.revision, id, arrival, edit tx)
      proof late_marks_are_enough(live, original, draft, late_marks)
      proof selection.selection_is_part(live.design, original.design, kept.release.design, layouts)
      proof restored_is_current(old state, state, studio, id, live)
      :live(live)
    }
  }
}

// The studio keeps the release that was checked, and its draft adds the same marks to that.
spec fn is_still_so(
  original: Release,
  late_marks: Marks,
  state: State,
  studio: Str,
  id: Str,
) -> Bool {
  opaque
  state.kept_of(studio, id) == original
    and late_marks == draft_marks.added_since(original, state.draft_of(studio))
}

// No frame of the release shows a pixel that's private in it, or in the draft.
spec fn exposes_nothing(live: Release, draft: Draft) -> Bool {
  every cue: Cue, edition: Edition {
    if cue.is_in(live.design) { edition_exposes_nothing(live, draft, cue, edition) }
  }
}

spec fn edition_exposes_nothing(live: Release, draft: Draft, cue: Cue, edition: Edition) -> Bool {
  film.frames(live.design, cue, edition) returns frames
    and every frame in frames { frame_exposes_nothing(live, draft, frame) }
}

spec fn frame_exposes_nothing(live: Release, draft: Draft, frame: Frame) -> Bool {
  every name: Name, u: Int, v: Int {
    if draft_marks.is_private_in_either(live, draft, name, u, v) {
      safety.hides_pixel(frame.pieces, name, u, v)
    }
  }
}

proof fn late_marks_are_enough(part: Release, whole: Release, draft: Draft, late_marks: Marks) {
  require part.revision == whole.revision
  require every name: Name {
    part.design.sources.get(name) == whole.design.sources.get(name)
  }

  require draft_marks.are_added_since(late_marks, whole, draft)
  require audit.is_safe(part.design), audit.hides(part.design, late_marks)
  claim exposes_nothing(part, draft)

  prove every frame: Frame {
    if safety.hides_private(part.design.sources, frame.pieces)
        and safety.hides_marks(late_marks, frame.pieces) {
      frame_exposes_nothing(part, draft, frame)
    }
  }
}

proof fn restored_is_current(before: State, after: State, studio: Str, id: Str, live: Release) {
  require after.has_released(before, studio, live, id)
  require before.kept_of(studio, id) is some(original)
    and live.revision == original.revision
    and live.design.is_part_of(original.design)
  claim after.is_current(before, studio)
}
