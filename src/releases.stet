// The routes that change what's live.
import error
import json { Json }
import server/http { Created, Reply, Request, Response, SignedIn }
import server/verbs { Verbs }
import ./access
import ./audit { Finding, Verdict }
import ./design { Design, Name, Transition }
import ./state { database, Release }

pub fn add_routes(edit router: http.Router<Text>) {
  router.read("GET /studios/:studio/release", show)
  router.write("POST /studios/:studio/release", release)
  router.write("DELETE /studios/:studio/release", withdraw)
}

pub data Summary is Json {
  release: Text,
  revision: Int,
  released_at: Moment,
  layouts: List<Name>,
  transitions: Map<Name, Transition>,
}

pub fn summary(live: Release) -> Summary {
  Summary {
    release: live.id,
    revision: live.revision,
    released_at: live.released_at,
    layouts: live.design.layouts.keys(),
    transitions: live.design.transitions,
  }
}

fn show(caller: SignedIn<Text>, request: Request, studio: Str) -> Summary {
  database.read(request, state => {
    summary(error.found(access.crew_for(state, caller, studio).release(state)))
  })
}

// `revision` is the draft that the streamer looked at. `layouts` is all of them if it's left out.
data Wanted is Json { revision: Int, layouts: List<Name>? = none }
data Refusal is Json { error: Text, message: Text, findings: List<Finding> }

// The check can take seconds, so it runs before the change, which then makes sure that the draft
// is still the one that was checked.
fn release(caller: SignedIn<Text>, request: Request, studio: Str, wanted: Wanted) -> Response {
  draft = database.read(request, state => {
    crew = access.crew_for(state, caller, studio)
    crew.permit(:release)
    crew.draft(state)
  })

  // A stale request is refused in the change, so that a repeated one still gets its first reply.
  checked: Verdict? = if draft.revision == wanted.revision {
    request.compute(() => audit.judge(selection(draft.design, wanted.layouts)))
  } else {
    none
  }

  database.write(request, caller, (state, tx) => {
    crew = access.crew_in_change(state, tx, studio)
    crew.permit(:release)
    verdict = checked else fail stale()
    if crew.draft(state).revision != wanted.revision { fail stale() }
    match verdict {
      :refused(findings) => {
        refusal = Refusal { error: "unsafe", message: "Nothing was released.", findings }
        http.json(422, json.encode(refusal))
      }
      :approved(approved) => {
        live = state.go_live(studio, approved, wanted.revision, edit tx)
        Created(summary(live)).respond()
      }
    }
  })
}

fn stale() -> error.Error {
  error.conflict("The draft isn't at that revision. Look at it again.", code: "stale_revision")
}

// The chosen layouts, and the transitions between them.
fn selection(take design: Design, layouts: List<Name>?) -> Design {
  if layouts is some(names) {
    chosen = Set.of(names)
    if not names.all(name => design.layouts.has(name)) {
      fail error.new(422, "The draft has no such layout.", code: "unknown_layout")
    }

    design.layouts.retain((name, _) => chosen.has(name))
    design.transitions.retain((_, each) => chosen.has(each.from) and chosen.has(each.to))
  }

  if design.layouts.is_empty() {
    fail error.new(422, "A release needs at least one layout.", code: "no_layouts")
  }

  design
}

fn withdraw(caller: SignedIn<Text>, request: Request, studio: Str) -> Response {
  database.write(request, caller, (state, tx) => {
    access.crew_in_change(state, tx, studio).permit(:release)
    if not state.releases.has(studio) { fail error.not_found() }
    tx.allow_when_full()
    state.withdraw(studio)
    http.empty(204)
  })
}
