// What a broadcasting client is sent, and the keys that it signs in with.
import server/scenarios { wait }
import /src/main { crash_and_restart, with_server }
import ./support/bodies { area, camera, desk, desktop_with, layer, layout, mail, scene, transition }
import ./support/people { Person, broadcaster, sign_up }
import ./support/studio { Studio, draft_parts, open_studio, with_chat }

with scenarios

test "the broadcasting client gets what was released, whatever the draft says now" {
  with_server(() => {
    ann = sign_up("ann")
    draft_parts(ann, with_chat)
    client = broadcaster(ann.new_key())
    expect client.get("/broadcast").text_at("error") == "off_air"
    expect client.get("/broadcast/layouts/work/wide").status() == 404

    released = ann.release(11)
    expect client.get("/broadcast").body == released.body
    shrink = client.get("/broadcast/transitions/shrink/wide")
    expect shrink.text_at("release") == released.text_at("release")
    expect shrink.int_at("frames.size") == 31 and shrink.int_at("sources.cap.width") == 1200
    expect shrink.json_at("frames.30")
      == client.get("/broadcast/layouts/chat/wide").json_at("frames.0")
    expect shrink.json_at("frames.0.1.clip") == mail and not shrink.contains("mail")
    expect client.get("/broadcast/layouts/chat/vertical").int_at("screen.height") == 1920

    _ = ann.draft("scenes/desk", desk(area(0, 0, 1, 1)))
    _ = ann.draft("layouts/new", layout("show"))
    expect ann.release(13).status() == 422
    crash_and_restart()
    expect client.get("/broadcast/transitions/shrink/wide").body == shrink.body
    expect client.get("/broadcast/layouts/new/wide").status() == 404

    _ = ann.draft("scenes/desk", desk())
    expect ann.release(14, `,"layouts":["work"]`).status() == 201
    expect client.get("/broadcast/layouts/chat/wide").status() == 404
    expect client.get("/broadcast/transitions/shrink/wide").status() == 404

    _ = ann.withdraw()
    expect client.get("/broadcast/layouts/work/wide").text_at("error") == "off_air"
  })
}

test "the client is sent each piece's crop, place, clip and opacity, and each source's size" {
  with_server(() => {
    ann = sign_up("ann")
    (crop, at) = (area(1, 2, 30, 40), area(-5, 6, 70, 80))
    face = layer("face", "source", "camera", at, ",\"crop\":{crop},\"opacity\":60")
    _ = ann.draft("sources/camera", camera)
    _ = ann.draft("sources/unused", camera)
    _ = ann.draft("scenes/talk", scene([face, layer("lid", "cover", "#102030", mail)]))
    _ = ann.draft("layouts/talk", layout("talk"))
    _ = ann.release(4)
    sent = broadcaster(ann.new_key()).get("/broadcast/layouts/talk/wide")
    expect sent.json_at("screen") == `{"width":1920,"height":1080}`
    expect sent.json_at("sources") == `{"camera":{"width":640,"height":480}}`
    expect sent.int_at("frames.size") == 1 and sent.int_at("frames.0.size") == 2
    expect sent.json_at("frames.0.0.shows")
      == "\{\"source\":\{\"name\":\"camera\",\"crop\":{crop}}}"
    expect sent.json_at("frames.0.0.to") == at and sent.int_at("frames.0.0.opacity") == 60
    expect sent.json_at("frames.0.0.clip") == area(0, 6, 65, 80)
    expect sent.json_at("frames.0.1.shows") == `{"cover":"#102030"}`
  })
}

test "a layer that shows another source in the new layout leaves and enters, and doesn't slide" {
  with_server(() => {
    Studio { ann, client, .. } = open_studio()
    for (path, body) in [
      ("sources/laptop", desktop_with([])),
      ("sources/phone", desktop_with([])),
      ("scenes/a", scene([layer("main", "source", "laptop", area(0, 0, 960, 540))])),
      ("scenes/b", scene([layer("main", "source", "phone", area(960, 540, 960, 540))])),
      ("layouts/a", layout("a")),
      ("layouts/b", layout("b")),
      ("transitions/t", transition("a", "b", steps: 10)),
    ] {
      expect ann.draft(path, body).status() == 200
    }

    expect ann.release(15).status() == 201
    sent = client.get("/broadcast/transitions/t/wide")
    expect sent.json_at("frames.5") == "[]"
    for (frame, source, to) in [
      (1, "laptop", area(-192, 0, 960, 540)),
      (9, "phone", area(1152, 540, 960, 540)),
    ] {
      expect sent.int_at("frames.{frame}.size") == 1 and sent.json_at("frames.{frame}.0.to") == to
      expect sent.text_at("frames.{frame}.0.shows.source.name") == source
    }
  })
}

test "a key reaches only its own studio's release, until it's revoked or the streamer leaves" {
  with_server(() => {
    (ann, bo) = (sign_up("ann"), sign_up("bo"))
    draft_parts(ann)
    _ = ann.release(8)
    expect ann.add_helper("hal").new_key().status() == 403
    expect Person { ..bo, studio: ann.studio }.new_key().status() == 404
    expect broadcaster(bo.new_key()).get("/broadcast").status() == 404
    expect ann.client.get("/broadcast").status() == 401

    (first, second) = (ann.new_key(), ann.new_key())
    expect ann.get("keys").int_at("keys.size") == 2
    with_key = Person { ..ann, client: broadcaster(first) }
    expect with_key.get("draft").status() == 401 and with_key.release(8).status() == 401

    expect ann.delete("keys/{first.text_at("id")}").status() == 204
    expect broadcaster(first).get("/broadcast").status() == 401
    expect broadcaster(second).get("/broadcast").status() == 200
    expect ann.client.delete("/me").status() == 204
    wait(1m)
    expect broadcaster(second).get("/broadcast").status() == 401
  })
}
