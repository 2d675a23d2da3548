// The routes for editing a studio's draft. Nothing here changes what's live.
import cores
import error
import json { Json }
import tasks
import server/http { Request, Response, SignedIn }
import server/verbs { Verbs }
import ./access { Consent, Unasked }
import ./audit { Finding }
import ./design { Design, Layout, Name, Scene, Source, Transition }
import ./film { Cue }
import ./impact
import ./refusals { Refusal }
import ./renames
import ./state { database, Draft }

pub fn add_routes(edit router: http.Router<Text>) {
  router.read("GET /studios/:studio/draft", show)
  router.write("PUT /studios/:studio/draft/sources/:name", put_source)
  router.write("PUT /studios/:studio/draft/scenes/:name", put_scene)
  router.write("PUT /studios/:studio/draft/layouts/:name", put_layout)
  router.write("PUT /studios/:studio/draft/transitions/:name", put_transition)
  router.write("DELETE /studios/:studio/draft/sources/:name", delete_source)
  router.write("DELETE /studios/:studio/draft/scenes/:name", delete_scene)
  router.write("DELETE /studios/:studio/draft/layouts/:name", delete_layout)
  router.write("DELETE /studios/:studio/draft/transitions/:name", delete_transition)
  router.write("POST /studios/:studio/draft/sources/:name/rename", rename_source)
}

data DraftReply is Json { revision: Int, design: Design }

fn show(caller: SignedIn<Text>, request: Request, studio: Str) -> DraftReply {
  database.read(request, state => {
    draft = access.crew_for(state, caller, studio).draft(state)
    DraftReply { revision: draft.revision, design: draft.design }
  })
}

// A part's new value, or none to delete it. Or a source's new name.
type Edit =
  | source(Source?)
  | scene(Scene?)
  | layout(Layout?)
  | transition(Transition?)
  | rename_source(Name)

fn apply(edit draft: Draft, name: Name, change: Edit) {
  match change {
    :source(some(source)) => renames.put_source(edit draft, name, source)
    :source(none) => delete(edit draft.design.sources, name)
    :scene(scene) => put_or_delete(edit draft.design.scenes, name, scene)
    :layout(layout) => put_or_delete(edit draft.design.layouts, name, layout)
    :transition(transition) => put_or_delete(edit draft.design.transitions, name, transition)
    :rename_source(to) => renames.rename(edit draft, name, to)
  }
}

fn put_or_delete<T: Copy + Owned>(edit parts: Map<Name, T>, name: Name, part: T?) {
  if part is some(value) { parts[name] = value } else { delete(edit parts, name) }
}

fn delete<T: Copy + Owned>(edit parts: Map<Name, T>, name: Name) {
  if not parts.has(name) { fail error.not_found() }
  parts.retain((other, _) => other != name)
}

data Recheck { checked: List<Cue>, findings: List<Finding> }

const recheck_time = 2s

// Checks all that the edit would change. Returns none if the edit can't be made.
fn recheck_after(take draft: Draft, name: Name, change: Edit) -> Recheck? {
  apply(edit draft, name, change) catch _ { return none }  // Saving it will say why.
  design = draft.design
  checked: List<Cue> = match change {
    :source(_) => impact.of_content(design, :source(name))
    :scene(_) => impact.of_content(design, :scene(name))
    :layout(_) => impact.of_layouts(design, [name])
    :transition(transition) => if transition is none { [] } else { [:transition(name)] }
    :rename_source(to) => impact.of_content(design, :source(to))
  }

  Recheck { checked, findings: checked.flat_map(cue => audit.findings_in(design, cue)) }
}

data Saved { revision: Int, recheck: Recheck? }
Saved is Json { writes_null = true }

// An unsafe edit is saved too, since a draft may take several edits to mend. The reply has no
// recheck if that took too long, or if another edit came first and so it may be wrong.
fn save(
  caller: SignedIn<Text>,
  request: Request,
  studio: Str,
  name: Name,
  change: Edit,
  consent: Consent = Consent {},
) -> Response {
  // A retry skips the change, so this is also what keeps a dismissed helper from their old reply.
  seen = database.read(request, state => access.crew_for(state, caller, studio).draft(state))
  recheck = tasks.limit_waits(
    recheck_time,
    () => cores.compute(() => recheck_after(seen, name, change)),
  ) else none

  database.write(request, caller, (state, tx) => {
    crew = access.crew_in_change(state, tx, studio)
    var draft = crew.draft(state)
    is_as_seen = draft.revision == seen.revision
    apply(edit draft, name, change)
    draft.revision += 1
    saved = Saved { revision: draft.revision, recheck: if is_as_seen { recheck } else { none } }
    fits = draft.design.is_within_quota()
    crew.save_draft(edit state, draft, consent) catch Unasked(why) {
      return refusal(why, name).reply(409)
    }

    // This comes last, so that a full draft doesn't hide that a name is held.
    if not fits {
      fail error.conflict("The draft has as many of those as it can hold.", code: "over_quota")
    }

    http.json_of(200, saved)
  })
}

// This isn't an error.Error, whose message would put a draft's name in the log.
fn refusal(why: Unasked, source: Name) -> Refusal {
  match why {
    :would_unmark => Refusal {
      error: "would_unmark",
      message: "This takes a mark off the source {source}. If you mean to, add "
        + "?unmark=true&revision=N, where N is the revision that you looked at.",
    }
    :was_renamed(now) => Refusal {
      error: "was_renamed",
      message: "That's the old name of the source {now}. To give it to another, add ?reuse=true.",
      now,
    }
  }
}

// A Bool would take other spellings too, such as "1".
type Flag = Text where it == "true" or it == "false", "must be true or false"

type Revision = Int where it >= 0, "must be a whole number"

data Unmarking { unmark: Flag = "false", revision: Revision? = none }
Unmarking is http.Query { null_is_none = false }

fn Unmarking.asked_from(self) -> Int? {
  if @unmark == "true" { @revision } else { none }
}

data Reusing is http.Query { reuse: Flag = "false" }

fn put_source(
  caller: SignedIn<Text>,
  request: Request,
  studio: Str,
  name: Name,
  unmarking: Unmarking,
  reusing: Reusing,
  source: Source,
) -> Response {
  consent = Consent { unmark_from: unmarking.asked_from(), reuse: reusing.reuse == "true" }
  save(caller, request, studio, name, :source(source), consent)
}

fn put_scene(
  caller: SignedIn<Text>,
  request: Request,
  studio: Str,
  name: Name,
  scene: Scene,
) -> Response {
  save(caller, request, studio, name, :scene(scene))
}

fn put_layout(
  caller: SignedIn<Text>,
  request: Request,
  studio: Str,
  name: Name,
  layout: Layout,
) -> Response {
  save(caller, request, studio, name, :layout(layout))
}

fn put_transition(
  caller: SignedIn<Text>,
  request: Request,
  studio: Str,
  name: Name,
  transition: Transition,
) -> Response {
  save(caller, request, studio, name, :transition(transition))
}

fn delete_source(
  caller: SignedIn<Text>,
  request: Request,
  studio: Str,
  name: Name,
  unmarking: Unmarking,
) -> Response {
  save(caller, request, studio, name, :source(none), Consent {
    unmark_from: unmarking.asked_from(),
  })
}

fn delete_scene(caller: SignedIn<Text>, request: Request, studio: Str, name: Name) -> Response {
  save(caller, request, studio, name, :scene(none))
}

fn delete_layout(caller: SignedIn<Text>, request: Request, studio: Str, name: Name) -> Response {
  save(caller, request, studio, name, :layout(none))
}

fn delete_transition(
  caller: SignedIn<Text>,
  request: Request,
  studio: Str,
  name: Name,
) -> Response {
  save(caller, request, studio, name, :transition(none))
}

data Renaming is Json { to: Name }

// `name` isn't a Name, whose 404 would come before the 400 for a bad `to`.
fn rename_source(
  caller: SignedIn<Text>,
  request: Request,
  studio: Str,
  name: Str,
  reusing: Reusing,
  renaming: Renaming,
) -> Response {
  consent = Consent { reuse: reusing.reuse == "true" }
  save(caller, request, studio, error.found(Name.of(name)), :rename_source(renaming.to), consent)
}
