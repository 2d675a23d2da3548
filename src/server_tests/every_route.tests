// These tests find each route by themselves, so they cover a new one too.
import json
import server/access_test { Customer }
import server/request_search
import server/scenarios { TestClient }
import /src/main { with_server }
import ./support/bodies { camera, layer, layout, scene, transition, whole }
import ./support/people { broadcaster, log_in, sign_up }
import ./support/studio { draft_parts }

with scenarios

// Sends the requests that the tests can't make up.
fn set_up_customer(name: Str) -> Customer {
  (streamer, spare) = (sign_up(name), log_in(name))
  (helper, dismissed) = (streamer.add_helper("{name}-helper"), streamer.add_helper("{name}-spare"))
  by_name = json.object().put("name", name).finish()
  expect helper.client.post("/studios/{helper.id}/helpers", by_name).status() == 201

  // The access test copies a layer out of `GET /draft`, by the same path for each customer. A
  // scene's name is in that path, so the customer's name goes on its layer instead.
  _ = streamer.draft("sources/{name}-camera", camera)
  _ = streamer.draft("scenes/face", scene([layer("{name}-face", "source", "{name}-camera", whole)]))
  _ = streamer.draft("scenes/blank", scene([layer("{name}-lid", "cover", "#000000", whole)]))
  _ = streamer.draft("scenes/talk", scene([layer("{name}-all", "scene", "face", whole)]))
  _ = streamer.draft("layouts/{name}-talk", layout("talk"))
  _ = streamer.draft("transitions/{name}-again", transition("{name}-talk", "{name}-talk"))
  released = streamer.release(6).text_at("release")
  draft_parts(streamer)
  expect streamer.rename("{name}-camera", "{name}-webcam", "?reuse=true").status() == 200

  // The tests repeat this save. It has no marks, since taking one off works at only one revision.
  options = "unmark=true&revision=0&reuse=true"
  expect streamer.draft("sources/{name}-webcam?{options}", camera).status() == 200
  expect streamer.get("draft/changes?since={released}").status() == 200
  for edition in ["wide", "vertical"] {
    expect streamer.get("draft/layouts/{name}-talk/{edition}").status() == 200
    expect streamer.get("draft/transitions/{name}-again/{edition}/0").status() == 200
  }

  expect streamer.release(16, `,"layouts":["work","brb"]`).status() == 201
  expect streamer.get("draft/changes").contains("{name}-talk")
  key = streamer.new_key("{name}-key")
  client = TestClient { ..broadcaster(key), name: "{name}-client" }
  dismissal = streamer.client.new_request("DELETE", streamer.at("helpers/{dismissed.id}"), "")
  Customer {
    people: [streamer.client, helper.client, client],
    leavers: [(spare, spare.new_request("POST", "/logout", "")), (dismissed.client, dismissal)],
    refused: [
      (helper.client, "POST /studios/:studio/helpers"),
      (helper.client, "POST DELETE /studios/:studio/release"),
      (helper.client, "POST /studios/:studio/releases/:id/restore"),
      (helper.client, "/studios/:studio/keys/*"),
      (client, "/studios/*"),
    ],
  }
}

test "each route keeps studios apart" {
  set_time_limit(5m)

  // A streamer may pick any member as a helper, even one who also works in another studio.
  access_test.run(with_server, set_up_customer, [
    :shared_input("POST /studios/:studio/helpers", "name"),
  ])
}

test "no sequence of requests breaks a rule" (seed: request_search.Seed) {
  set_time_limit(5m)
  request_search.run(with_server, seed, set_up_customer)
}
