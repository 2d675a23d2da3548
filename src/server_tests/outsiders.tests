// What strangers, dismissed helpers and broadcasting clients can't do or find out.
import server/scenarios { Reply, anonymous }
import server/two_worlds
import /src/main { with_server }
import ./support/bodies { area, camera, desk, desk_layer, layout, scene, transition }
import ./support/people { Person, broadcaster, sign_up }
import ./support/studio { Studio, draft_parts, open_studio, with_pan }

with scenarios

test "a stranger can't put or delete any part of a draft" {
  with_server(() => {
    ann = sign_up("ann")
    draft_parts(ann)
    before = ann.get("draft").body
    bo = Person { ..sign_up("bo"), studio: ann.studio }
    for (path, body) in [
      ("sources/cap", camera),
      ("scenes/desk", scene([])),
      ("layouts/work", layout("card")),
      ("transitions/out", transition("brb", "work")),
    ] {
      expect bo.draft(path, body).status() == 404
      expect bo.delete("draft/{path}").status() == 404
    }

    expect ann.get("draft").body == before
  })
}

test "past releases are closed to a stranger and to the studio's key" {
  with_server(() => {
    Studio { ann, client, first, .. } = open_studio()
    cat = sign_up("cat")
    for (outsider, status) in [
      (Person { ..cat, studio: ann.studio }, 404),
      (Person { ..ann, client }, 401),
    ] {
      for path in ["releases", "releases/{first}", "draft/changes", "draft/changes?since={first}"] {
        expect outsider.get(path).status() == status
      }

      expect outsider.restore(first).status() == status
    }

    draft_parts(cat)
    expect cat.release(8).status() == 201
    expect cat.get("releases/{first}").status() == 404 and cat.restore(first).status() == 404
    expect cat.get("draft/changes?since={first}").status() == 404
  })
}

test "nobody else can tell what's in Ann's draft" {
  set_time_limit(5m)
  two_worlds.run(with_server, worlds => {
    (ann, bo) = (sign_up("ann"), sign_up("bo"))
    _ = worlds.secretly(
      owner: ann.client,
      outsiders: [bo.client, anonymous()],
      () => ann.draft("sources/camera", camera),
    )

    for revision in [0, 1] { _ = Person { ..bo, studio: ann.studio }.release(revision) }
  })
}

// two_worlds tries every word of a scene in every input, which is too many once a studio has a
// release and keys. So the next two tests send these requests before and after a secret is made.
fn Person.pry(self) -> List<Text> {
  var replies = List<Reply>()
  for path in ["draft", "draft/check", "draft/changes", "release", "releases", "helpers", "keys"] {
    replies.push(@get(path))
  }

  for path in ["/helping", "/broadcast"] { replies.push(@client.get(path)) }
  for name in ["work", "brb", "out", "new"] {
    replies.push(@get("draft/layouts/{name}/wide"))
    replies.push(@get("draft/transitions/{name}/wide/1"))
    replies.push(@client.get("/broadcast/layouts/{name}/wide"))
    replies.push(@client.get("/broadcast/transitions/{name}/vertical"))
    replies.push(@draft("layouts/{name}", layout("show")))
    replies.push(@delete("draft/layouts/{name}"))
  }

  for revision in 8..=11 { replies.push(@release(revision)) }
  replies.push(@withdraw())
  replies.map(reply => "{reply.status()} {reply.body}")
}

test "Ann's own client, and a helper she dismissed, can't tell that her draft has changed" {
  with_server(() => {
    ann = sign_up("ann")
    hal = ann.add_helper("hal")
    draft_parts(hal)
    expect ann.release(8, `,"layouts":["work"]`).status() == 201
    expect ann.delete("helpers/{hal.id}").status() == 204
    outsiders = [hal, Person { ..ann, client: broadcaster(ann.new_key()) }]
    before = outsiders.map(outsider => outsider.pry())
    expect before[1].count(reply => reply.starts_with("200")) == 2

    _ = ann.draft("scenes/desk", desk(area(0, 0, 1, 1)))
    _ = ann.draft("layouts/new", layout("show"))
    expect ann.delete("draft/layouts/brb").int_at("revision") == 11
    expect ann.rename("desktop", "pc").status() == 200
    expect outsiders.map(outsider => outsider.pry()) == before
  })
}

test "Ann's client can't tell apart marks that withhold the same editions" {
  with_server(() => {
    studio = open_studio(with_pan)
    client = Person { ..studio.ann, client: studio.client }
    unmarked = client.pry()
    studio.bob_marks("code", area(1600, 50, 100, 100))
    expect client.pry() == unmarked

    studio.bob_marks("bank", area(1300, 0, 400, 700))
    marked = client.pry()
    studio.bob_marks("wallet", area(1270, 0, 650, 1080))
    expect marked != unmarked and client.pry() == marked
  })
}

test "Ann's client can't tell what she released before, or that she went back" {
  with_server(() => {
    Studio { ann, bob, client, first, .. } = open_studio()
    outsider = Person { ..ann, client }
    (before, released_at) = (outsider.pry(), ann.get("release").text_at("released_at"))
    _ = bob.draft("scenes/show", scene([desk_layer]))
    expect ann.release(9).status() == 201
    restored = ann.restore(first)
    expect outsider.pry() == before.map(reply => {
      reply
        .replace(first, restored.text_at("release"))
        .replace(released_at, restored.text_at("released_at"))
    })
  })
}

test "nobody else can tell that Ann is on the air" {
  with_server(() => {
    (ann, bo) = (sign_up("ann"), sign_up("bo"))
    draft_parts(ann)
    clients = [bo.client, broadcaster(bo.new_key()), anonymous()]
    outsiders = clients.map(client => Person { ..ann, client })
    before = outsiders.map(outsider => outsider.pry())
    expect ann.release(8).status() == 201
    expect outsiders.map(outsider => outsider.pry()) == before
  })
}
