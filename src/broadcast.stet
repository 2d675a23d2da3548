// The only routes that a broadcasting client's key can use. They read nothing but the release.
import error
import json { Json }
import server/http { Request, Response, SignedIn }
import server/verbs { Verbs }
import ./access
import ./audit
import ./design { Design, Name }
import ./film { Cue, Edition }
import ./flatten { Piece, leaves }
import ./geometry
import ./outline { has_source }
import ./releases { Summary }
import ./state { database, Release }

pub fn add_routes(edit router: http.Router<Text>) {
  claim never uses access.Crew.draft

  router.with(http.Options { caller_kinds: ["team_key"] }, group => {
    group.read("GET /broadcast", show_release)
    group.read("GET /broadcast/layouts/:name/:edition", show_layout)
    group.read("GET /broadcast/transitions/:name/:edition", show_transition)
  })
}

fn live_for(caller: SignedIn<Text>) -> Release {
  access.release_for_key(database.state(), database.members(), caller)
    else fail error.new(404, "Nothing is released.", code: "off_air")
}

fn show_release(caller: SignedIn<Text>) -> Summary { releases.summary(live_for(caller)) }

fn show_layout(caller: SignedIn<Text>, request: Request, name: Name, edition: Edition) -> Response {
  show(caller, request, :layout(name), edition)
}

fn show_transition(
  caller: SignedIn<Text>,
  request: Request,
  name: Name,
  edition: Edition,
) -> Response {
  show(caller, request, :transition(name), edition)
}

fn show(caller: SignedIn<Text>, request: Request, cue: Cue, edition: Edition) -> Response {
  claim if succeeds {
    any live_for(_) returned live {
      identical(result, http.json_of(200, playback(live, cue, edition)))
    }
  }

  live = live_for(caller)
  reply = request.compute(() => http.json_of(200, playback(live, cue, edition)))

  // Without this step, only a long search finds the proof.
  prove identical(reply, http.json_of(200, playback(live, cue, edition)))
  reply
}

data Dimensions { width: Int, height: Int }

// `sources` has the size that each source's marks were checked at.
data Playback is Json {
  release: Text,
  screen: Dimensions,
  sources: Map<Name, Dimensions>,
  frames: List<List<Piece>>,
}

spec fn has_sizes(sizes: Map<Name, Dimensions>, design: Design, pieces: [Piece]) -> Bool {
  every piece in pieces {
    if piece.shows is :source(picture) {
      design.sources.get(picture.name) is some(source)
        and sizes.get(picture.name) == Dimensions { width: source.width, height: source.height }
    }
  }
}

// A release stores its design and not its frames. A later version of this program might work them
// out differently, so they're checked again on the way out.
fn playback(live: Release, cue: Cue, edition: Edition) -> Playback {
  claim if succeeds {
    cue.is_in(live.design)
      and film.frames(live.design, cue, edition) returns frames
      and audit.is_safe_film(live.design, cue, edition, frames)
      and result.frames == frames.map(frame => frame.pieces)
  }

  claim if succeeds {
    result.release == live.id
      and film.is_screen_of(edition, geometry.of_size(result.screen.width, result.screen.height))
      and every pieces in result.frames { has_sizes(result.sources, live.design, pieces) }
  }

  // The client learns of no source that the frames don't draw.
  claim if succeeds {
    every name, _ in result.sources {
      any pieces in result.frames { has_source(leaves(pieces), name) }
    }
  }

  if not cue.is_in(live.design) { fail error.not_found() }
  :safe(frames) = audit.examine(live.design, cue, edition)
    else fail error.conflict("This no longer passes the check. Release it again.", code: "unsafe")

  var sources = Map<Name, Dimensions>()
  for frame in frames {
    for name in film.source_names(frame.pieces) {
      source = live.design.sources[name]
      sources[name] = Dimensions { width: source.width, height: source.height }
    }
  }

  screen = Dimensions { width: edition.width, height: edition.height }
  Playback { release: live.id, screen, sources, frames: frames.map(frame => frame.pieces) }
}
