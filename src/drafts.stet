// The routes for editing a studio's draft. Nothing here changes what's live.
import cores
import error
import json { Json }
import tasks
import server/http { Request, Response, SignedIn }
import server/verbs { Verbs }
import ./access
import ./consent { Reusing, Unasked, Unmarking }
import ./design { Design, Layout, Name, Scene, Source, Transition }
import ./edits { Edit, Recheck }
import ./state { database }

pub fn add_routes(edit router: http.Router<Text>) {
  router.read("GET /studios/:studio/draft", show)
  router.write("PUT /studios/:studio/draft/sources/:name", put_source)
  router.write("PUT /studios/:studio/draft/scenes/:name", put_scene)
  router.write("PUT /studios/:studio/draft/layouts/:name", put_layout)
  router.write("PUT /studios/:studio/draft/transitions/:name", put_transition)
  router.write("DELETE /studios/:studio/draft/sources/:name", delete_source)
  router.write("DELETE /studios/:studio/draft/scenes/:name", delete_scene)
  router.write("DELETE /studios/:studio/draft/layouts/:name", delete_layout)
  router.write("DELETE /studios/:studio/draft/transitions/:name", delete_transition)
  router.write("POST /studios/:studio/draft/sources/:name/rename", rename_source)
}

data DraftReply is Json { revision: Int, design: Design }

fn show(caller: SignedIn<Text>, request: Request, studio: Str) -> DraftReply {
  database.read(request, state => {
    draft = access.crew_for(state, caller, studio).draft(state)
    DraftReply { revision: draft.revision, design: draft.design }
  })
}

const recheck_time = 2s

data Saved { revision: Int, recheck: Recheck? }
Saved is Json { writes_null = true }

// An unsafe edit is saved too, since a draft may take several edits to mend. The reply has no
// recheck if that took too long, or if another edit came first and so it may be wrong.
fn save(
  caller: SignedIn<Text>,
  request: Request,
  studio: Str,
  name: Name,
  change: Edit,
  unmarking: Unmarking = Unmarking {},
  reusing: Reusing = Reusing {},
) -> Response {
  // A retry skips the change, so this is also what keeps a dismissed helper from their old reply.
  seen = database.read(request, state => access.crew_for(state, caller, studio).draft(state))
  recheck = tasks.limit_waits(
    recheck_time,
    () => cores.compute(() => edits.recheck_after(seen, name, change)),
  ) else none

  database.write(request, caller, (state, tx) => {
    crew = access.crew_in_change(state, tx, studio)
    var draft = crew.draft(state)
    is_as_seen = draft.revision == seen.revision
    edits.apply(edit draft, name, change)
    draft.revision += 1
    saved = Saved { revision: draft.revision, recheck: if is_as_seen { recheck } else { none } }
    crew.save_draft(edit state, draft, unmarking, reusing) catch Unasked(why) {
      return why.reply(name)
    }

    http.json_of(200, saved)
  })
}

fn put_source(
  caller: SignedIn<Text>,
  request: Request,
  studio: Str,
  name: Name,
  unmarking: Unmarking,
  reusing: Reusing,
  source: Source,
) -> Response {
  save(caller, request, studio, name, :source(source), unmarking, reusing)
}

fn put_scene(
  caller: SignedIn<Text>,
  request: Request,
  studio: Str,
  name: Name,
  scene: Scene,
) -> Response {
  save(caller, request, studio, name, :scene(scene))
}

fn put_layout(
  caller: SignedIn<Text>,
  request: Request,
  studio: Str,
  name: Name,
  layout: Layout,
) -> Response {
  save(caller, request, studio, name, :layout(layout))
}

fn put_transition(
  caller: SignedIn<Text>,
  request: Request,
  studio: Str,
  name: Name,
  transition: Transition,
) -> Response {
  save(caller, request, studio, name, :transition(transition))
}

fn delete_source(
  caller: SignedIn<Text>,
  request: Request,
  studio: Str,
  name: Name,
  unmarking: Unmarking,
) -> Response {
  save(caller, request, studio, name, :source(none), unmarking)
}

fn delete_scene(caller: SignedIn<Text>, request: Request, studio: Str, name: Name) -> Response {
  save(caller, request, studio, name, :scene(none))
}

fn delete_layout(caller: SignedIn<Text>, request: Request, studio: Str, name: Name) -> Response {
  save(caller, request, studio, name, :layout(none))
}

fn delete_transition(
  caller: SignedIn<Text>,
  request: Request,
  studio: Str,
  name: Name,
) -> Response {
  save(caller, request, studio, name, :transition(none))
}

data Renaming is Json { to: Name }

// `name` isn't a Name, whose 404 would come before the 400 for a bad `to`.
fn rename_source(
  caller: SignedIn<Text>,
  request: Request,
  studio: Str,
  name: Str,
  reusing: Reusing,
  renaming: Renaming,
) -> Response {
  from = error.found(Name.of(name))
  save(caller, request, studio, from, :rename_source(renaming.to), reusing: reusing)
}
