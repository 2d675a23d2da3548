// Takes the largest draft through the built server, which is then killed and has to serve it again,
// compare with it and go back to it, until a new mark withholds it, even after a rename. Tests of
// behavior, races and failures are in src/server_tests/.
import exec
import json { Json }
import settings
import unix
import web
import /src/design { Caption, Layer, Layout, Name, Region, Scene, Source, Transition, View }
import /src/flatten { Piece }
import /src/geometry { Rect }

pub data Joined is Json { id: Text, token: Text }
data Key is Json { key: Text }
pub data Summary is Json { release: Text, withheld: List<json.RawJson> }
data Saved is Json { revision: Int }
data Changes is Json { affected: List<json.RawJson> }
data Playback is Json { frames: List<List<Piece>> }

// Starts the server, and waits until it says that it's ready.
pub fn start() -> exec.Child {
  program = settings.program("PROGRAM") else panic("PROGRAM isn't set")
  options = exec.Start { output: :pipe, error: :inherit, overrides: exec.any_environment() }
  :started(server) = exec.start(program, options) else panic("the server didn't start")
  if Exec.stream(server, :output)?.next() is none { panic("the server didn't start") }
  server
}

pub fn long_name(number: Int) -> Name {
  Name.of(number.zero_pad(40)) else panic("digits are a name")
}

// Its top is private, and its bottom has captions.
fn marked_source(private_height: Int = 500) -> Source {
  Source {
    width: 1920,
    height: 1080,
    private: List.filled_by(16, i => Region {
      name: long_name(i),
      area: Rect { x: i * 100, y: 0, width: 90, height: private_height },
    }),
    readable: List.filled_by(16, i => Caption {
      name: long_name(i),
      area: Rect { x: i * 100, y: 600, width: 90, height: 90 },
      min_scale: 1,
    }),
  }
}

// 64 sources, each with a cover. Each scene has them in a slightly different place.
fn tiled_scene(number: Int) -> Scene {
  var layers = List<Layer>()
  for i in 0..64 {
    at = Rect { x: i % 8 * 230 + number % 9, y: i / 8 * 130 + number % 7, width: 192, height: 108 }
    lid = Rect { x: at.x - 2, y: at.y - 2, width: 196, height: 56 }
    layers.push(Layer { name: long_name(i), shows: :source(long_name(i)), at })
    layers.push(Layer { name: long_name(64 + i), shows: :cover("#000000"), at: lid })
  }

  Scene { width: 1920, height: 1080, layers }
}

fn put(api: web.Client, studio: Str, kind: Str, number: Int, body: Str) {
  request = web.Request { method: "PUT", body: :json(body) }
  _ = api.request("/studios/{studio}/draft/{kind}/{long_name(number)}", request)
}

// This goes from the top down, so that there's little to recheck until the last sources come.
pub fn draft_largest(api: web.Client, studio: Str) {
  for i in 0..200 {
    (from, to) = (long_name(i % 50), long_name((i + 1 + i / 50) % 50))
    put(api, studio, "transitions", i, json.encode(Transition {
      from,
      to,
      direction: :left,
      steps: 120,
    }))
  }

  for i in 0..50 {
    layout = Layout {
      wide: View { scene: long_name(i) },
      vertical: View { scene: long_name(50 + i) },
    }

    put(api, studio, "layouts", i, json.encode(layout))
  }

  for i in 0..100 { put(api, studio, "scenes", i, json.encode(tiled_scene(i))) }
  for i in reverse 0..100 { put(api, studio, "sources", i, json.encode(marked_source())) }
}

fn main() {
  url = settings.url("URL") else panic("URL isn't set")
  var api = web.Client { site: web.site(url), timeout: 3m }, server = start()
  ann = api.post_json<Joined>("/join", `{"name":"ann","password":"a long password"}`)
  api.auth = web.bearer_from_secret(copy ann.token, url)
  key = api.post_json<Key>("/studios/{ann.id}/keys", `{"label":"desk"}`).key
  draft_largest(api, ann.id)
  first = api.post_json<Summary>("/studios/{ann.id}/release", `{"revision":450}`).release

  _ = exec.stop(server, :kill, 0s)
  server = start()
  api.auth = web.bearer_from_secret(key, url)
  played = api.get_json<Playback>("/broadcast/transitions/{long_name(0)}/vertical")
  if played.frames.size != 121 or played.frames.any(frame => frame.size != 128) {
    panic("the release is lost")
  }

  // One layout has this scene, and eight transitions have that layout.
  var streamer = copy api
  streamer.auth = web.bearer_from_secret(copy ann.token, url)
  put(streamer, ann.id, "scenes", 0, json.encode(tiled_scene(1)))
  changes = streamer.get_json<Changes>("/studios/{ann.id}/draft/changes")
  if changes.affected.size != 9 { panic("the changes are wrong") }

  // These marks are new, and are under the covers.
  restore: Url = "/studios/{ann.id}/releases/{first}/restore"
  put(streamer, ann.id, "sources", 63, json.encode(marked_source(private_height: 505)))
  if streamer.post_json<Summary>(restore, "\{}").release == first { panic("the id isn't new") }

  // These marks reach below the cover in each of the 500 editions.
  put(streamer, ann.id, "sources", 63, json.encode(marked_source(private_height: 590)))
  if api.get_json<Summary>("/broadcast").withheld.size != 500 { panic("a new mark is ignored") }

  // Every scene shows this source.
  rename: Url = "/studios/{ann.id}/draft/sources/{long_name(63)}/rename"
  if streamer.post_json<Saved>(rename, `{"to":"pc"}`).revision != 454 { panic("it isn't one edit") }
  if api.get_json<Summary>("/broadcast").withheld.size != 500 { panic("a rename loses a mark") }

  // On Windows, :term is a kill.
  stopped = exec.stop(server, :term, 10s)
  if stopped is not :exited(0) and Process.system() is not :windows {
    panic("the server didn't stop cleanly")
  }
}
