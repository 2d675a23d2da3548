// The only routes that a broadcasting client's key can use. They read nothing but what's live.
import error
import json { Json }
import server/http { Request, Response, SignedIn }
import server/verbs { Verbs }
import ./access
import ./audit
import ./design { Design, Name }
import ./film { Cue, Edition }
import ./flatten { Piece, leaves }
import ./geometry
import ./live { Live }
import ./outline { has_source }
import ./safety { Frame }
import ./state { database }
import ./summaries { Summary }

pub fn add_routes(edit router: http.Router<Text>) {
  claim never uses access.Crew.draft

  router.with(http.Options { caller_kinds: ["team_key"] }, group => {
    group.read("GET /broadcast", show_release)
    group.read("GET /broadcast/layouts/:name/:edition", show_layout)
    group.read("GET /broadcast/transitions/:name/:edition", show_transition)
  })
}

fn live_for(caller: SignedIn<Text>) -> Live {
  access.live_for_key(database.state(), database.members(), caller)
    else fail error.new(404, "Nothing is released.", code: "off_air")
}

fn show_release(caller: SignedIn<Text>, request: Request) -> Summary {
  live = live_for(caller)
  summaries.of_live(live.release, live.withheld(request))
}

fn show_layout(caller: SignedIn<Text>, request: Request, name: Name, edition: Edition) -> Response {
  show(caller, request, :layout(name), edition)
}

fn show_transition(
  caller: SignedIn<Text>,
  request: Request,
  name: Name,
  edition: Edition,
) -> Response {
  show(caller, request, :transition(name), edition)
}

fn show(caller: SignedIn<Text>, request: Request, cue: Cue, edition: Edition) -> Response {
  // The reply is made from what was live, and the marks were looked at again after it was made.
  claim if succeeds {
    last live_for(_) returned live
      and last reply_for(used, _, asked, side) returned reply
      and last access.is_up_to_date(_, _, _, checked) returned true
      and identical((used, checked), (live, live))
      and (asked, side) == (cue, edition)
      and identical(result, reply)
  }

  claim if succeeds {
    after reply_for(_, _, _, _) returned _ { access.is_up_to_date called }
  }

  // Working out the frames can take seconds, and a mark that's added meanwhile counts too.
  loop {
    live = live_for(caller)
    reply = reply_for(live, request, cue, edition)
    if access.is_up_to_date(database.state(), database.members(), caller, live) { return reply }
  }
}

fn reply_for(live: Live, request: Request, cue: Cue, edition: Edition) -> Response {
  claim if succeeds {
    identical(result, http.json_of(200, playback(live, cue, edition)))
  }

  request.compute(() => http.json_of(200, playback(live, cue, edition)))
}

data Dimensions { width: Int, height: Int }

// `sources` has the size that each source's marks were checked at.
data Playback is Json {
  release: Text,
  screen: Dimensions,
  sources: Map<Name, Dimensions>,
  frames: List<List<Piece>>,
}

spec fn has_sizes(sizes: Map<Name, Dimensions>, design: Design, pieces: [Piece]) -> Bool {
  every piece in pieces {
    if piece.shows is :source(picture) {
      design.sources.get(picture.name) is some(source)
        and sizes.get(picture.name) == Dimensions { width: source.width, height: source.height }
    }
  }
}

fn playback(live: Live, cue: Cue, edition: Edition) -> Playback {
  claim if succeeds {
    cue.is_in(live.release.design)
      and film.frames(live.release.design, cue, edition) returns frames
      and audit.is_safe_film(live.release.design, cue, edition, frames)
      and result.frames == frames.map(frame => frame.pieces)
  }

  claim if succeeds {
    every pieces in result.frames { live.hides_private(pieces) }
  }

  claim if succeeds {
    result.release == live.release.id
      and film.is_screen_of(edition, geometry.of_size(result.screen.width, result.screen.height))
      and every pieces in result.frames { has_sizes(result.sources, live.release.design, pieces) }
  }

  // The client learns of no source that the frames don't draw.
  claim if succeeds {
    every name, _ in result.sources {
      any pieces in result.frames { has_source(leaves(pieces), name) }
    }
  }

  frames = live.frames(cue, edition)
  sources = sizes_in(live.release.design, frames)
  screen = Dimensions { width: edition.width, height: edition.height }
  Playback { release: live.release.id, screen, sources, frames: frames.map(frame => frame.pieces) }
}

fn sizes_in(design: Design, frames: [Frame]) -> Map<Name, Dimensions> {
  claim every frame in frames { has_sizes(result, design, frame.pieces) }
  claim every name, _ in result {
    any frame in frames { has_source(leaves(frame.pieces), name) }
  }

  var sizes = Map<Name, Dimensions>()
  for frame in frames {
    for name in film.source_names(frame.pieces) {
      source = design.sources[name]
      sizes[name] = Dimensions { width: source.width, height: source.height }
    }
  }

  sizes
}
