// Sends later requests while the largest draft is being checked, which only takes time on the built
// server. The gate doesn't run this. After `stet build`, run it with DATA set to an empty folder:
//
//     PROGRAM=tmp/main PORT=8191 URL=http://127.0.0.1:8191 stet run slow/overtake.stet
import error
import exec
import json { Json }
import settings
import tasks
import web
import /test/run { Joined, Summary, long_name }

data Kept is Json { releases: List<json.RawJson> }
data Refusal is Json { error: Text }

// Returns the code of the reply's error, or "" if it has none.
fn error_of(result: web.SendResult) -> Text {
  :response(response) = result else panic("there's no reply")
  json.try_decode<Refusal>(response.body.utf8_lossy())?.error else ""
}

// Sends a release or a restore, and calls `later` while it's being checked. Returns its error.
fn overtake(api: web.Client, path: Url, body: Str, later: fn() fails error.Error) -> Text {
  request = web.Request { method: "POST", body: :json(body) }
  (_, result) = tasks.all(
    () => {
      _ = tasks.sleep(500ms)
      later()
    },
    () => api.send(path, request),
  )

  error_of(result)
}

// The studio is at revision 450, and keeps just the release `first`.
fn overtake_checks(api: web.Client, studio: Str, first: Str) {
  live: Url = "/studios/{studio}/release"
  restore: Url = "/studios/{studio}/releases/{first}/restore"
  for (path, body) in [(live, `{"revision":450}`), (restore, "\{}")] {
    refused =
      overtake(api, path, body, () => _ = api.request(live, web.Request { method: "DELETE" }))
    if refused != "superseded" or error_of(api.send(live, web.Request {})) != "not_found" {
      panic("going off the air didn't last")
    }
  }

  kept = api.get_json<Kept>("/studios/{studio}/releases")
  if kept.releases.size != 1 { panic("a superseded release is kept") }

  var quick = ""
  one_layout: Text = "\{\"revision\":450,\"layouts\":[\"{long_name(0)}\"]}"
  _ = overtake(api, restore, "\{}", () => quick = api.post_json<Summary>(live, one_layout).release)
  if api.get_json<Summary>(live).release != quick { panic("a restore undid a later release") }
}

fn main() {
  url = settings.url("URL") else panic("URL isn't set")
  server = run.start()
  var api = web.Client { site: web.site(url), timeout: 3m }
  ann = api.post_json<Joined>("/join", `{"name":"ann","password":"a long password"}`)
  api.auth = web.bearer_from_secret(copy ann.token, url)
  run.draft_largest(api, ann.id)
  first = api.post_json<Summary>("/studios/{ann.id}/release", `{"revision":450}`).release
  overtake_checks(api, ann.id, first)
  _ = exec.stop(server, :term, 10s)
}
