// The routes for the keys that a studio's broadcasting clients sign in with.
import json { Json }
import server/account
import server/api_keys
import server/http { Request, Response, SignedIn }
import server/members
import server/verbs { Verbs }
import ./access
import ./state { database }

pub fn add_routes(edit router: http.Router<Text>) {
  router.read("GET /studios/:studio/keys", list)
  router.write("DELETE /studios/:studio/keys/:id", revoke)
  router.with(members.slow, group => group.write("POST /studios/:studio/keys", create))
}

data Keys is Json { keys: List<api_keys.Key> }

fn list(caller: SignedIn<Text>, request: Request, studio: Str) -> Keys {
  database.read(request, state => access.crew_for(state, caller, studio).permit(:manage_keys))
  Keys { keys: api_keys.list(database.members(), :team(studio)) }
}

data NewKey is Json { label: Text, password: account.Password? = none }

// A key outlasts the session, so ten minutes after logging in, this takes the password.
fn create(caller: SignedIn<Text>, request: Request, studio: Str, new: NewKey) -> Response {
  // This is also asked first, so that the studio's other keys can't affect a stranger's answer.
  database.read(request, state => access.crew_for(state, caller, studio).permit(:manage_keys))
  api_keys.create(
    request,
    caller,
    new.password,
    new.label,
    database,
    password_grace: 600s,
    (state, tx, key) => {
      access.crew_in_change(state, tx, studio).permit(:manage_keys)
      http.json_of(201, key)
    },
    rights: :team(studio),
  )
}

fn revoke(caller: SignedIn<Text>, request: Request, studio: Str, id: Str) -> Response {
  database.write(request, caller, (state, tx) => {
    access.crew_in_change(state, tx, studio).permit(:manage_keys)
    api_keys.revoke(edit tx, :team(studio), id)
    http.empty(204)
  })
}
