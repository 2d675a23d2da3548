// The routes that show the crew what the audience would see of the draft.
import error
import format
import json { Json }
import server/http { Request, Response, SignedIn }
import server/verbs { Verbs }
import ./access
import ./audit { Finding }
import ./design { Name }
import ./film { Cue, Edition }
import ./flatten { Flaw, Piece }
import ./geometry { Rect }
import ./refusals { Refusal }
import ./safety { Fault }
import ./state { database, Draft }

pub fn add_routes(edit router: http.Router<Text>) {
  router.read("GET /studios/:studio/draft/check", check_draft)
  router.read("GET /studios/:studio/draft/layouts/:name/:edition", preview_layout)
  router.read("GET /studios/:studio/draft/transitions/:name/:edition/:frame", preview_frame)
}

fn draft_of(caller: SignedIn<Text>, request: Request, studio: Str) -> Draft {
  database.read(request, state => access.crew_for(state, caller, studio).draft(state))
}

data Report is Json { revision: Int, safe: Bool, findings: List<Finding> }

fn check_draft(caller: SignedIn<Text>, request: Request, studio: Str) -> Report {
  draft = draft_of(caller, request, studio)
  findings = request.compute(() => audit.findings(draft.design))
  Report { revision: draft.revision, safe: findings.is_empty(), findings }
}

data SeenPiece { piece: format.Flat<Piece>, visible: List<Rect> }
data Preview is Json { revision: Int, safe: Bool, faults: List<Fault>, pieces: List<SeenPiece> }

fn preview_layout(
  caller: SignedIn<Text>,
  request: Request,
  studio: Str,
  name: Name,
  edition: Edition,
) -> Response {
  draft = draft_of(caller, request, studio)
  request.compute(() => preview(draft, :layout(name), edition, 0))
}

fn preview_frame(
  caller: SignedIn<Text>,
  request: Request,
  studio: Str,
  name: Name,
  edition: Edition,
  frame: Int,
) -> Response {
  draft = draft_of(caller, request, studio)
  request.compute(() => preview(draft, :transition(name), edition, frame))
}

fn preview(draft: Draft, cue: Cue, edition: Edition, number: Int) -> Response {
  if not cue.is_in(draft.design) { fail error.not_found() }
  frames = film.frames(draft.design, cue, edition) catch flaw { return undrawable(flaw) }
  frame = error.found(frames.get(number))
  faults = safety.faults(draft.design.sources, frame)
  pieces = List.filled_by(frame.pieces.size, index => SeenPiece {
    piece: format.Flat(frame.pieces[index]),
    visible: safety.visible_parts(frame, index),
  })

  http.json_of(200, Preview { revision: draft.revision, safe: faults.is_empty(), faults, pieces })
}

fn undrawable(flaw: Flaw) -> Response {
  Refusal { error: "undrawable", message: "This can't be drawn.", flaw }.reply(422)
}
