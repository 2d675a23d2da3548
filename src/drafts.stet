// The routes for editing a studio's draft. Nothing here changes what's live.
import json { Json }
import server/http { Request, Response, SignedIn }
import server/verbs { Verbs }
import ./access
import ./design { Design, Name, Source }
import ./state { database }

pub fn add_routes(edit router: http.Router<Text>) {
  router.read("GET /studios/:studio/draft", show)
  router.write("PUT /studios/:studio/draft/sources/:name", put_source)
}

data DraftReply is Json { revision: Int, design: Design }

fn show(caller: SignedIn<Text>, request: Request, studio: Str) -> DraftReply {
  database.read(request, state => {
    draft = access.crew_for(caller, studio).draft(state)
    DraftReply { revision: draft.revision, design: draft.design }
  })
}

data Saved is Json { revision: Int }

fn save_edit(
  caller: SignedIn<Text>,
  request: Request,
  studio: Str,
  change: fn(edit Design),
) -> Response {
  database.write(request, caller, (state, tx) => {
    crew = access.crew_in_change(tx, studio)
    var draft = crew.draft(state)
    change(edit draft.design)
    draft.revision += 1
    saved = Saved { revision: draft.revision }
    crew.save_draft(edit state, draft)
    http.json_of(200, saved)
  })
}

fn put_source(
  caller: SignedIn<Text>,
  request: Request,
  studio: Str,
  name: Name,
  source: Source,
) -> Response {
  save_edit(caller, request, studio, design => design.sources[name] = source)
}
