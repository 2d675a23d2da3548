// The routes that change what's live.
import error
import json { Json }
import server/http { Created, Reply, Request, Response, SignedIn }
import server/saved_state { Tx }
import server/verbs { Verbs }
import ./access
import ./arrivals { Arrival, Arrivals }
import ./audit { Finding, Verdict }
import ./design { Design, Name }
import ./draft_marks
import ./film { Cue, Edition }
import ./refusals { Refusal }
import ./safety { Frame, Marks }
import ./state { database, Draft, Release, State }
import ./summaries { Summary }

pub fn add_routes(edit router: http.Router<Text>) {
  router.read("GET /studios/:studio/release", show)
  router.write("POST /studios/:studio/release", release)
  router.write("DELETE /studios/:studio/release", withdraw)
  router.write("POST /studios/:studio/releases/:id/restore", restore)
}

fn show(caller: SignedIn<Text>, request: Request, studio: Str) -> Summary {
  live = database.read(request, state => {
    error.found(access.crew_for(state, caller, studio).live(state))
  })

  summaries.of_live(live.release, live.withheld(request))
}

// `revision` is the draft that the streamer looked at. `layouts` is all of them if it's left out.
data Wanted is Json { revision: Int, layouts: List<Name>? = none }

// The check can take seconds, so it runs before the change, which then makes sure that the draft
// is still the one that was checked.
fn release(caller: SignedIn<Text>, request: Request, studio: Str, wanted: Wanted) -> Response {
  claim before checked_for(_, _) { Arrivals.next called }
  claim Arrivals.next.calls.size <= 1

  arrival = Arrivals.next()
  draft = database.read(request, state => {
    crew = access.crew_for(state, caller, studio)
    crew.permit(:release)
    crew.draft(state)
  })

  // A stale request is refused in the change, so that a repeated one still gets its first reply.
  checked: Checked? = if draft.revision == wanted.revision {
    request.compute(() => checked_for(draft, wanted))
  } else {
    none
  }

  database.write(request, caller, (state, tx) => {
    publish(edit state, edit tx, studio, checked, arrival).reply()
  })
}

// The verdict on what's wanted of this draft.
type Checked { draft: Draft, wanted: Wanted, verdict: Verdict }
  claim if @verdict is :approved(approved) {
    is_selection(approved.design, @draft.design, @wanted.layouts)
      and not @draft.design.layouts.is_empty()
  }

fn checked_for(draft: Draft, wanted: Wanted) -> Checked {
  claim if succeeds { identical(result.draft, draft) and result.wanted == wanted }

  chosen = selection(draft.design, wanted.layouts, if_unknown: "The draft has no such layout.")
  Checked { draft, wanted, verdict: audit.judge(chosen) }
}

type Outcome = live(Release) | refused(List<Finding>)

fn Outcome.reply(self) -> Response {
  match self {
    // It was checked by all of the draft's private marks, so nothing is withheld.
    :live(live) => Created(summaries.of_live(live, [])).respond()
    :refused(findings) =>
      Refusal { error: "unsafe", message: "Nothing was released.", findings }.reply(422)
  }
}

fn publish(
  edit state: State,
  edit tx: Tx,
  studio: Str,
  checked: Checked?,
  arrival: Arrival,
) -> Outcome {
  // What goes live is what was wanted, from the draft as it is now, at the revision that was named.
  claim if succeeds and result is :live(live) {
    state.has_released(old state, studio, live, none)
      and identical(state.release_of(studio), some(live))
      and checked is some(Checked { wanted, .. })
      and live.revision == wanted.revision
      and state.draft_of(studio).revision == wanted.revision
      and is_selection(live.design, state.draft_of(studio).design, wanted.layouts)
      and live.design.is_part_of(state.draft_of(studio).design)
      and state.drafts.row(studio)?.owner == studio
      and audit.is_safe(live.design)
  }

  claim if succeeds and result is :live(_) {
    state.has_obeyed(old state, studio, arrival) and state.is_current(old state, studio)
  }

  // The streamer can always release an approved draft that hasn't changed, unless a later request
  // of theirs has been obeyed, and nobody else can.
  claim (succeeds and result is :live(_))
    == (tx.user_id == studio
      and checked is some(Checked { draft, wanted, verdict: :approved(_) })
      and (old state).draft_of(studio) == draft
      and draft.revision == wanted.revision
      and not (old state).is_superseded(studio, arrival))

  claim (succeeds and result is :live(_)) or identical(state, old state)
  claim state.releases.differs_only_at(old state.releases, studio)
    and identical(state.drafts, old state.drafts)
    and identical(state.helpers, old state.helpers)

  crew = access.crew_in_change(state, tx, studio)
  crew.permit(:release)
  Checked { draft, wanted, verdict } = checked else fail access.stale()
  if draft.revision != wanted.revision or crew.draft(state) != draft { fail access.stale() }
  match verdict {
    :refused(findings) => :refused(findings)
    :approved(approved) =>
      :live(crew.go_live(edit state, approved, draft.revision, none, arrival, edit tx))
  }
}

spec fn is_chosen(layouts: List<Name>?, name: Name) -> Bool {
  if layouts is some(names) { names.has(name) }
}

// All of the draft's sources and scenes, the chosen layouts, and the transitions between them.
spec fn is_selection(part: Design, draft: Design, layouts: List<Name>?) -> Bool {
  (every name: Name { part.sources.get(name) == draft.sources.get(name) })
    and (every name: Name { part.scenes.get(name) == draft.scenes.get(name) })
    and (every name: Name {
      part.layouts.get(name)
        == if is_chosen(layouts, name) { draft.layouts.get(name) } else { none }
    })
    and every name: Name {
      is_kept = draft.transitions.get(name) is some(transition)
        and is_chosen(layouts, transition.from)
        and is_chosen(layouts, transition.to)

      part.transitions.get(name) == if is_kept { draft.transitions.get(name) } else { none }
    }
}

fn selection(take design: Design, layouts: List<Name>?, if_unknown: error.Sentence) -> Design {
  claim if succeeds { is_selection(result, old design, layouts) }
  claim succeeds
    == if layouts is some(names) {
      not names.is_empty() and every name in names { (old design).layouts.has(name) }
    } else {
      not (old design).layouts.is_empty()
    }

  if layouts is some(names) {
    chosen = Set.of(names)
    if not names.all(name => design.layouts.has(name)) {
      fail error.new(422, if_unknown, code: "unknown_layout")
    }

    design.layouts.retain((name, _) => chosen.has(name))
    design.transitions.retain((_, each) => chosen.has(each.from) and chosen.has(each.to))
  }

  if design.layouts.is_empty() {
    fail error.new(422, "A release needs at least one layout.", code: "no_layouts")
  }

  design
}

data Choice is Json { layouts: List<Name>? = none }

// As for a release, the check runs before the change. But the streamer named no revision, so if the
// marks have changed meanwhile, it starts again.
fn restore(
  caller: SignedIn<Text>,
  request: Request,
  studio: Str,
  id: Str,
  choice: Choice,
) -> Response {
  claim before rechecked_for(_, _, _) { Arrivals.next called }
  claim Arrivals.next.calls.size <= 1

  arrival = Arrivals.next()
  loop {
    (kept, draft) = database.read(request, state => {
      crew = access.crew_for(state, caller, studio)
      crew.permit(:release)
      (crew.kept(state, id), crew.draft(state))
    })

    // An unknown id is refused in the change, since a restore can drop the release that it names,
    // and its retry still gets the first reply.
    checked: Rechecked? = if kept is some(found) {
      request.compute(() => rechecked_for(found.release, draft, choice.layouts))
    } else {
      none
    }

    return database.write(request, caller, (state, tx) => {
      if put_back(edit state, edit tx, studio, id, checked, arrival) is some(outcome) {
        return outcome.reply()
      }

      tx.rollback()  // This lets the request write again.
      fail error.conflict(code: "check_again")
    }) catch error.Error { code: "check_again", .. } {
      continue
    }
  }
}

// The verdict on these layouts of a past release, by its own marks and by `late_marks`.
type Rechecked { original: Release, layouts: List<Name>?, late_marks: Marks, verdict: Verdict }
  claim if @verdict is :approved(approved) {
    is_selection(approved.design, @original.design, @layouts)
      and audit.hides(approved.design, @late_marks)
  }

fn rechecked_for(original: Release, draft: Draft, layouts: List<Name>?) -> Rechecked {
  claim if succeeds {
    identical(result.original, original)
      and result.layouts == layouts
      and result.late_marks == draft_marks.added_since(original, draft)
  }

  chosen = selection(original.design, layouts, if_unknown: "That release has no such layout.")
  late_marks = draft_marks.added_since(original, draft)
  Rechecked { original, layouts, late_marks, verdict: audit.judge(chosen, late_marks) }
}

spec fn frame_exposes_nothing(live: Release, draft: Draft, frame: Frame) -> Bool {
  every name: Name, u: Int, v: Int {
    if draft_marks.is_private_in_either(live, draft, name, u, v) {
      safety.hides_pixel(frame.pieces, name, u, v)
    }
  }
}

spec fn edition_exposes_nothing(live: Release, draft: Draft, cue: Cue, edition: Edition) -> Bool {
  film.frames(live.design, cue, edition) returns frames
    and every frame in frames { frame_exposes_nothing(live, draft, frame) }
}

// No frame of the release shows a pixel that's private in it, or in the draft.
spec fn exposes_nothing(live: Release, draft: Draft) -> Bool {
  every cue: Cue, edition: Edition {
    if cue.is_in(live.design) { edition_exposes_nothing(live, draft, cue, edition) }
  }
}

proof fn late_marks_are_enough(part: Release, whole: Release, draft: Draft, late_marks: Marks) {
  require part.revision == whole.revision
  require every name: Name {
    part.design.sources.get(name) == whole.design.sources.get(name)
  }

  require draft_marks.are_added_since(late_marks, whole, draft)
  require audit.is_safe(part.design), audit.hides(part.design, late_marks)
  claim exposes_nothing(part, draft)

  prove every frame: Frame {
    if safety.hides_private(part.design.sources, frame.pieces)
        and safety.hides_marks(late_marks, frame.pieces) {
      frame_exposes_nothing(part, draft, frame)
    }
  }
}

// The studio keeps the release that was checked, and its draft adds the same marks to that.
spec fn is_still_so(
  original: Release,
  late_marks: Marks,
  state: State,
  studio: Str,
  id: Str,
) -> Bool {
  opaque
  state.kept_of(studio, id) == original
    and late_marks == draft_marks.added_since(original, state.draft_of(studio))
}

proof fn selection_is_part(part: Design, checked: Design, kept: Design, layouts: List<Name>?) {
  require is_selection(part, checked, layouts), checked == kept
  claim is_selection(part, kept, layouts) and part.is_part_of(kept)
}

proof fn restored_is_current(before: State, after: State, studio: Str, id: Str, live: Release) {
  require after.has_released(before, studio, live, id)
  require before.kept_of(studio, id) is some(original)
    and live.revision == original.revision
    and live.design.is_part_of(original.design)
  claim after.is_current(before, studio)
}

// Returns none if the check is out of date.
fn put_back(
  edit state: State,
  edit tx: Tx,
  studio: Str,
  id: Str,
  checked: Rechecked?,
  arrival: Arrival,
) -> Outcome? {
  claim if succeeds and result is some(:live(live)) {
    state.has_released(old state, studio, live, id)
  }

  claim if succeeds and result is some(:live(_)) { state.has_obeyed(old state, studio, arrival) }

  // What goes live is the chosen layouts of the release that was named, at its revision.
  claim if succeeds and result is some(:live(live)) {
    checked is some(Rechecked { layouts, .. })
      and (old state).kept_of(studio, id) is some(original)
      and live.revision == original.revision
      and is_selection(live.design, original.design, layouts)
      and live.design.is_part_of(original.design)
      and audit.is_safe(live.design)
  }

  claim if succeeds and result is some(:live(live)) {
    exposes_nothing(live, state.draft_of(studio))
  }

  // Only the streamer can, and nothing stops them but the draft's private marks or a later request.
  claim (succeeds and result is some(:live(_)))
    == (tx.user_id == studio
      and checked is some(Rechecked { original, late_marks, verdict: :approved(_), .. })
      and is_still_so(original, late_marks, old state, studio, id)
      and not (old state).is_superseded(studio, arrival))

  claim (succeeds and result is some(:live(_))) or identical(state, old state)
  claim if succeeds and result is some(:live(_)) { state.is_current(old state, studio) }

  crew = access.crew_in_change(state, tx, studio)
  crew.permit(:release)
  kept = error.found(crew.kept(state, id))
  Rechecked { original, layouts, late_marks, verdict } = try checked
  if kept.release != original { return none }
  draft = crew.draft(state)
  if draft_marks.added_since(original, draft) != late_marks { return none }
  match verdict {
    :refused(findings) => :refused(findings)
    :approved(approved) => {
      live = crew.go_live(edit state, approved, original.revision, id, arrival, edit tx)
      proof late_marks_are_enough(live, original, draft, late_marks)
      proof selection_is_part(live.design, original.design, kept.release.design, layouts)
      proof restored_is_current(old state, state, studio, id, live)
      :live(live)
    }
  }
}

fn withdraw(caller: SignedIn<Text>, request: Request, studio: Str) -> Response {
  arrival = Arrivals.next()
  database.write(request, caller, (state, tx) => {
    crew = access.crew_in_change(state, tx, studio)
    crew.permit(:release)
    tx.allow_when_full()
    crew.withdraw(edit state, arrival)
    http.empty(204)
  })
}
