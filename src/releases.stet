// The routes that show and change what's live.
import error
import json { Json }
import server/http { Created, Reply, Request, Response, SignedIn }
import server/verbs { Verbs }
import ./access
import ./arrivals { Arrivals }
import ./design { Name }
import ./refusals { Refusal }
import ./releasing { CheckedRelease, Outcome, Wanted, check_release, commit_release }
import ./restoring { CheckedRestore, check_restore, commit_restore }
import ./state { database }
import ./summaries { Summary }

pub fn add_routes(edit router: http.Router<Text>) {
  router.read("GET /studios/:studio/release", show)
  router.write("POST /studios/:studio/release", release)
  router.write("DELETE /studios/:studio/release", withdraw)
  router.write("POST /studios/:studio/releases/:id/restore", restore)
}

fn show(caller: SignedIn<Text>, request: Request, studio: Str) -> Summary {
  live = database.read(request, state => {
    error.found(access.crew_for(state, caller, studio).live(state))
  })

  summaries.of_live(live.release, live.withheld(request))
}

fn release(caller: SignedIn<Text>, request: Request, studio: Str, wanted: Wanted) -> Response {
  claim before check_release(_, _) { Arrivals.next called }
  claim Arrivals.next.calls.size <= 1

  arrival = Arrivals.next()
  draft = database.read(request, state => {
    crew = access.crew_for(state, caller, studio)
    crew.permit(:release)
    crew.draft(state)
  })

  // A stale request is refused in the change, so that a repeated one still gets its first reply.
  checked: CheckedRelease? = if draft.revision == wanted.revision {
    request.compute(() => check_release(draft, wanted))
  } else {
    none
  }

  database.write(request, caller, (state, tx) => {
    reply(commit_release(edit state, edit tx, studio, checked, arrival))
  })
}

data Choice is Json { layouts: List<Name>? = none }

// Unlike a release, this names no revision that could be stale. So if the draft's marks change
// during the check, it starts again.
fn restore(
  caller: SignedIn<Text>,
  request: Request,
  studio: Str,
  id: Str,
  choice: Choice,
) -> Response {
  claim before check_restore(_, _, _) { Arrivals.next called }
  claim Arrivals.next.calls.size <= 1

  arrival = Arrivals.next()
  loop {
    (kept, draft) = database.read(request, state => {
      crew = access.crew_for(state, caller, studio)
      crew.permit(:release)
      (crew.kept(state, id), crew.draft(state))
    })

    // An unknown id is refused in the change, since a restore can drop the release that it names,
    // and its retry still gets the first reply.
    checked: CheckedRestore? = if kept is some(found) {
      request.compute(() => check_restore(found.release, draft, choice.layouts))
    } else {
      none
    }

    return database.write(request, caller, (state, tx) => {
      if commit_restore(edit state, edit tx, studio, id, checked, arrival) is some(outcome) {
        return reply(outcome)
      }

      // The new check can't run here, where it would hold up every other write. And the store lets
      // a request write again only if it rolled back and was rejected, since any other reply would
      // be kept under its Idempotency-Key. So this error is caught just below, and no client sees
      // it.
      tx.rollback()
      fail error.conflict(code: "check_again")
    }) catch error.Error { code: "check_again", .. } {
      continue
    }
  }
}

fn reply(outcome: Outcome) -> Response {
  match outcome {
    // It was checked by all of the draft's private marks, so nothing is withheld.
    :live(live) => Created(summaries.of_live(live, [])).respond()
    :refused(findings) =>
      Refusal { error: "unsafe", message: "Nothing was released.", findings }.reply(422)
  }
}

fn withdraw(caller: SignedIn<Text>, request: Request, studio: Str) -> Response {
  arrival = Arrivals.next()
  database.write(request, caller, (state, tx) => {
    crew = access.crew_in_change(state, tx, studio)
    crew.permit(:release)
    tx.allow_when_full()
    crew.withdraw(edit state, arrival)
    http.empty(204)
  })
}
