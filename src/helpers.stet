// The routes for who helps in which studio.
import error
import json { Json }
import server/http { Created, Reply, Request, Response, SignedIn }
import server/verbs { Verbs }
import ./access
import ./state { database }

const max_helpers = 100

pub fn add_routes(edit router: http.Router<Text>) {
  router.read("GET /helping", list_studios)
  router.read("GET /studios/:studio/helpers", list)
  router.write("POST /studios/:studio/helpers", add)
  router.write("DELETE /studios/:studio/helpers/:member", remove)
}

data Person is Json { id: Text, name: Text }

// A member who has just left is skipped, since their rows are deleted a moment after they are.
fn people(ids: [Text]) -> List<Person> {
  members = database.members()
  ids.filter_map(id => Person { id, name: (try members.get(id)).name })
}

data Wanted is http.Query { from: Text = "" }
data Studios is Json { studios: List<Person>, next: Text? }

// Any number of streamers can add a helper, so this list comes in pages.
fn list_studios(caller: SignedIn<Text>, request: Request, wanted: Wanted) -> Studios {
  page = database.read(request, state => {
    places = state.helpers.all_with_key(it => it.member, caller.id)
    places.page(wanted.from, 100, ((studio, _), _) => studio)
  })

  Studios { studios: people(page.items), next: page.next }
}

data Helpers is Json { helpers: List<Person> }

fn list(caller: SignedIn<Text>, request: Request, studio: Str) -> Helpers {
  ids = database.read(request, state => {
    crew = access.crew_for(state, caller, studio)
    state.helpers.all().under(crew.studio()).keys().map(((_, member)) => member)
  })

  Helpers { helpers: people(ids) }
}

data NewHelper is Json { name: Text }

fn add(caller: SignedIn<Text>, request: Request, studio: Str, new: NewHelper) -> Response {
  database.write(request, caller, (state, tx) => {
    access.crew_in_change(state, tx, studio).permit(:choose_helpers)
    member = tx.members.by_name(new.name)
      else fail error.new(422, "Nobody has that name.", code: "unknown_member")

    if state.is_crew(member.id, studio) {
      fail error.conflict("They already work in this studio.", code: "already_crew")
    }

    if state.helpers.count_under(studio) >= max_helpers {
      fail error.conflict("The studio has as many helpers as it can.", code: "over_quota")
    }

    state.helpers.insert((studio, member.id), tx.now)
    Created(Person { id: member.id, name: member.name }).respond()
  })
}

fn remove(caller: SignedIn<Text>, request: Request, studio: Str, member: Str) -> Response {
  database.write(request, caller, (state, tx) => {
    access.crew_in_change(state, tx, studio).permit_removal_of(member)
    if not state.helpers.has((studio, member)) { fail error.not_found() }
    state.helpers.remove((studio, member))
    http.empty(204)
  })
}
