// Requests that are repeated under one `Idempotency-Key`.
import tasks
import server/scenarios { wait }
import /src/main { with_server }
import ./support/bodies { camera, desk, layout, scene, transition }
import ./support/people { Person, add_camera, sign_up }
import ./support/replies { answer_of }
import ./support/studio { Studio, draft_parts, open_studio }

with scenarios

test "whatever fails, a retried edit is made once" {
  with_server(() => {
    ann = sign_up("ann")
    _ = simulate(() => tasks.map_index(2, i => add_camera(ann, i)))
    expect tasks.map_index(2, i => add_camera(ann, i).int_at("revision")).sorted() == [1, 2]
  })
}

test "whatever fails, an acknowledged release is kept, and a retry gets the same one" {
  with_server(() => {
    ann = sign_up("ann")
    draft_parts(ann)
    retrying = ann.keyed("k")
    first = simulate(() => retrying.release(8))
    if first.end is :status(201) { expect ann.get("release").body == first.body }

    second = retrying.release(8)
    if first.end is :status(201) { expect second.body == first.body }
    _ = ann.draft("scenes/desk", desk())
    expect retrying.release(8).body == second.body and ann.get("release").body == second.body
  })
}

test "whatever fails, an acknowledged restore is kept, and a retry adds no second one" {
  with_server(() => {
    Studio { ann, first, .. } = open_studio()
    retrying = ann.keyed("k")
    tried = simulate(() => retrying.restore(first))
    if tried.end is :status(201) { expect ann.get("release").body == tried.body }

    retried = retrying.restore(first)
    if tried.end is :status(201) { expect retried.body == tried.body }
    expect ann.history() == ["{retried.text_at("release")}*", first]
  })
}

test "a retry of a refused release is a new request, and a retry of one that went live isn't" {
  with_server(() => {
    Studio { ann, bob, client, .. } = open_studio()
    retrying = ann.keyed("k")
    expect answer_of(retrying.release(9)) == "409 stale_revision"
    expect bob.draft("sources/cam", camera).status() == 200 and ann.withdraw().status() == 204
    released = retrying.release(9)
    expect released.status() == 201 and client.get("/broadcast").body == released.body

    expect ann.withdraw().status() == 204
    repeated = retrying.release(9)
    expect repeated.status() == 201 and repeated.body == released.body
    expect answer_of(client.get("/broadcast")) == "404 off_air" and ann.history().size == 2
  })
}

test "a stranger who adds and dismisses Ann doesn't spoil her retry" {
  with_server(() => {
    (ann, bo) = (sign_up("ann"), sign_up("bo"))
    first = add_camera(ann, 0)
    expect bo.client.post(bo.at("helpers"), `{"name":"ann"}`).status() == 201
    expect bo.delete("helpers/{ann.id}").status() == 204
    expect add_camera(ann, 0).body == first.body
  })
}

// What can happen to Ann in someone else's studio.
type Elsewhere = hired | dismissed | leaves | studio_deleted

type Career = List<Elsewhere> where it.size <= 5

// Sends one of each write whose reply is kept for a retry, always under the same keys.
fn Person.keyed_writes(self) -> List<Text> {
  writes: List<(Str, Text, Text)> = [
    ("PUT", "draft/sources/camera", camera),
    ("PUT", "draft/scenes/talk", scene([])),
    ("PUT", "draft/layouts/talk", layout("talk")),
    ("PUT", "draft/transitions/again", transition("talk", "talk")),
    ("POST", "release", `{"revision":4}`),
    ("DELETE", "release", ""),
    ("POST", "helpers", `{"name":"bo"}`),
    ("DELETE", "draft/transitions/again", ""),
    ("DELETE", "draft/layouts/talk", ""),
    ("DELETE", "draft/scenes/talk", ""),
    ("DELETE", "draft/sources/camera", ""),
  ]

  List.filled_by(writes.size, i => {
    (method, path, body) = writes[i]
    reply = @keyed("{@studio}-{i}").client.call(method, @at(path), body)
    "{reply.status()} {reply.body}"
  })
}

test "a retry gets its first reply just while its sender is in that studio" (career: Career) {
  set_time_limit(2m)
  with_server(() => {
    (ann, bo) = (sign_up("ann"), sign_up("bo"))
    at_bos = Person { ..ann, studio: bo.studio }
    expect bo.client.post(bo.at("helpers"), `{"name":"ann"}`).status() == 201
    (her_own, as_helper) = (ann.keyed_writes(), at_bos.keyed_writes())
    expect her_own.all(reply => reply.starts_with("20"))
    expect as_helper.count(reply => reply.starts_with("200")) == 8

    for event in career {
      _ = match event {
        :hired => bo.client.post(bo.at("helpers"), `{"name":"ann"}`)
        :dismissed => bo.delete("helpers/{ann.id}")
        :leaves => ann.client.delete(bo.at("helpers/{ann.id}"))
        :studio_deleted => bo.client.delete("/me")
      }

      wait(1m)
      expect ann.keyed_writes() == her_own
      if at_bos.get("draft").status() == 200 {
        expect at_bos.keyed_writes() == as_helper
      } else {
        expect at_bos.keyed_writes().all(reply => reply.starts_with("404"))
      }
    }
  })
}
