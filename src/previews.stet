// The routes that show the crew what the audience would see of the draft.
import error
import format
import json { Json }
import server/http { Request, Response, SignedIn }
import server/verbs { Verbs }
import ./access
import ./design { Name }
import ./film { Edition }
import ./flatten { Flaw, Piece }
import ./geometry { Rect }
import ./safety { Fault, Frame }
import ./state { database, Draft }

pub fn add_routes(edit router: http.Router<Text>) {
  router.read("GET /studios/:studio/draft/layouts/:name/:edition", preview_layout)
  router.read("GET /studios/:studio/draft/transitions/:name/:edition/:frame", preview_frame)
}

data SeenPiece { piece: format.Flat<Piece>, visible: List<Rect> }
data Preview is Json { revision: Int, safe: Bool, faults: List<Fault>, pieces: List<SeenPiece> }
data Undrawable is Json { error: Text, message: Text, flaw: Flaw }

fn preview_layout(
  caller: SignedIn<Text>,
  request: Request,
  studio: Str,
  name: Name,
  edition: Edition,
) -> Response {
  draft = database.read(request, state => access.crew_for(state, caller, studio).draft(state))
  layout = error.found(draft.design.layouts.get(name))
  request.compute(() => {
    preview(draft, film.still(draft.design, layout, edition) catch flaw { return undrawable(flaw) })
  })
}

fn preview_frame(
  caller: SignedIn<Text>,
  request: Request,
  studio: Str,
  name: Name,
  edition: Edition,
  frame: Int,
) -> Response {
  draft = database.read(request, state => access.crew_for(state, caller, studio).draft(state))
  transition = error.found(draft.design.transitions.get(name))
  request.compute(() => {
    frames = film.transition_frames(draft.design, transition, edition) catch flaw {
      return undrawable(flaw)
    }

    preview(draft, error.found(frames.get(frame)))
  })
}

fn preview(draft: Draft, frame: Frame) -> Response {
  faults = safety.faults(draft.design.sources, frame)
  pieces = List.filled_by(frame.pieces.size, index => SeenPiece {
    piece: format.Flat(frame.pieces[index]),
    visible: safety.visible_parts(frame, index),
  })

  http.json_of(200, Preview { revision: draft.revision, safe: faults.is_empty(), faults, pieces })
}

fn undrawable(flaw: Flaw) -> Response {
  http.json(422, json.encode(Undrawable {
    error: "undrawable",
    message: "This can't be drawn.",
    flaw,
  }))
}
