// The routes that show the crew a studio's past releases, and how its draft differs from one.
import error
import format
import json { Json }
import server/http { Request, SignedIn }
import server/verbs { Verbs }
import ./access
import ./changes { Changes }
import ./design { Design }
import ./state { database, Kept }
import ./summaries { Heading }

pub fn add_routes(edit router: http.Router<Text>) {
  router.read("GET /studios/:studio/releases", list)
  router.read("GET /studios/:studio/releases/:release", show)
  router.read("GET /studios/:studio/draft/changes", compare)
}

data Entry { heading: format.Flat<Heading>, live: Bool, restored_from: Text? }

fn entry(kept: Kept, live_id: Text?) -> Entry {
  Kept { release, restored_from } = kept
  Entry { heading: summaries.heading(release), live: live_id == release.id, restored_from }
}

data Entries is Json { releases: List<Entry> }

fn list(caller: SignedIn<Text>, request: Request, studio: Str) -> Entries {
  database.read(request, state => {
    crew = access.crew_for(state, caller, studio)
    live_id = crew.live_id(state)
    releases = crew.kept_ids(state).map(id => {
      entry(crew.kept(state, id) else panic("a listed release is kept"), live_id)
    })

    Entries { releases }
  })
}

data Detail is Json { entry: format.Flat<Entry>, design: Design }

fn show(caller: SignedIn<Text>, request: Request, studio: Str, release: Str) -> Detail {
  database.read(request, state => {
    crew = access.crew_for(state, caller, studio)
    kept = error.found(crew.kept(state, release))
    Detail { entry: format.Flat(entry(kept, crew.live_id(state))), design: kept.release.design }
  })
}

// An empty `since` is an id like any other, so that it isn't mistaken for the live release.
data Baseline { since: Text? = none }
Baseline is http.Query { null_is_none = false }

data Comparison is Json { release: Text, revision: Int, changes: format.Flat<Changes> }

fn compare(
  caller: SignedIn<Text>,
  request: Request,
  studio: Str,
  baseline: Baseline,
) -> Comparison {
  (release, draft) = database.read(request, state => {
    crew = access.crew_for(state, caller, studio)
    id = error.found(baseline.since else crew.live_id(state))
    (error.found(crew.kept(state, id)).release, crew.draft(state))
  })

  found = request.compute(() => changes.between(release.design, draft.design))
  Comparison { release: release.id, revision: draft.revision, changes: format.Flat(found) }
}
