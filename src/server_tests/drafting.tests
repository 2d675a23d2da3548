// Saving and deleting a draft's parts.
import tasks
import server/scenarios
import /src/main { crash_and_restart, with_server }
import ./support/bodies { area, camera, layer, layout, scene, transition, whole }
import ./support/people { add_camera, sign_up }
import ./support/replies { answer_of }
import ./support/studio { Studio, open_studio }

with scenarios

test "each edit makes a new revision, which survives a crash" {
  with_server(() => {
    ann = sign_up("ann")
    expect ann.draft("sources/camera", camera).int_at("revision") == 1
    crash_and_restart()
    expect ann.get("draft").json_at("design.sources.camera") == camera
    expect ann.draft("sources/camera", camera).int_at("revision") == 2
  })
}

test "a bad name or size is refused" {
  with_server(() => {
    ann = sign_up("ann")
    expect ann.draft("sources/Camera", camera).status() == 404
    expect ann.draft("sources/camera", `{"width":0,"height":720}`).status() == 400
    panel = `[{"name":"mail","area":{"x":1,"y":0,"width":9,"height":9}}]`
    expect ann.draft("sources/desk", "\{\"width\":10,\"height\":9,\"private\":{panel}}").status()
      == 200
    expect ann.draft("sources/desk", "\{\"width\":9,\"height\":9,\"private\":{panel}}").status()
      == 400
  })
}

test "scenes and layouts are saved, replaced and deleted" {
  with_server(() => {
    ann = sign_up("ann")
    _ = ann.draft("scenes/talk", scene([]))
    _ = ann.draft("scenes/talk", scene([layer("face", "source", "camera", whole)]))
    _ = ann.draft("layouts/talk", layout("talk"))
    saved = ann.get("draft")
    expect saved.text_at("design.scenes.talk.layers.0.shows.source") == "camera"
    expect saved.int_at("design.scenes.talk.layers.0.opacity") == 100
    expect saved.text_at("design.layouts.talk.vertical.scene") == "talk"

    expect ann.delete("draft/scenes/talk").int_at("revision") == 4
    expect ann.delete("draft/scenes/talk").status() == 404
    expect ann.get("draft").json_at("design.scenes") == "\{}"
  })
}

test "a scene that can't be drawn is refused" {
  with_server(() => {
    ann = sign_up("ann")
    face = layer("face", "source", "camera", whole)
    for bad in [
      scene([face, face]),
      scene([layer("face", "source", "camera", area(0, 0, 0, 10))]),
      scene([layer("face", "source", "camera", area(16_385, 0, 10, 10))]),
      scene([layer("face", "source", "camera", whole, `,"opacity":101`)]),
      scene([layer("face", "source", "camera", whole, `,"opactiy":50`)]),
      scene([layer("lid", "cover", "#00000080", whole)]),
      scene([layer("lid", "cover", "#000000", whole, ",\"crop\":{whole}")]),
    ] {
      expect ann.draft("scenes/talk", bad).status() == 400
    }
  })
}

test "a full draft takes no new layout, but its own can be replaced" {
  with_server(() => {
    ann = sign_up("ann")
    for i in 0..50 {
      expect ann.draft("layouts/l{i}", layout("talk")).status() == 200
    }

    expect ann.draft("layouts/more", layout("talk")).text_at("error") == "over_quota"
    expect ann.draft("layouts/l0", layout("game")).int_at("revision") == 51
  })
}

test "a draft holds 100 sources, 100 scenes and 200 transitions" {
  (kind, body, quota) = each(
    ("sources", copy camera, 100),
    ("scenes", scene([]), 100),
    ("transitions", transition("a", "b"), 200),
  )

  with_server(() => {
    ann = sign_up("ann")
    for i in 0..quota { expect ann.draft("{kind}/n{i}", body).status() == 200 }
    expect ann.draft("{kind}/more", body).text_at("error") == "over_quota"
  })
}

test "a body may be 256 KiB, and no more" {
  with_server(() => {
    Studio { bob, .. } = open_studio()
    expect bob.draft("sources/cam", camera.pad_end(262_144)).status() == 200
    expect answer_of(bob.draft("sources/cam", camera.pad_end(262_145))) == "413 too_large"
  })
}

test "edits that are made at the same time are all kept" {
  with_server(() => {
    ann = sign_up("ann")
    crew = [ann, ann.add_helper("hal"), ann.add_helper("ivy")]
    replies = simulate(only: [], () => tasks.map_index(3, i => add_camera(crew[i], i)))
    expect replies.map(reply => reply.int_at("revision")).sorted() == [1, 2, 3]
    draft = ann.get("draft")
    for i in 0..3 { expect draft.json_at("design.sources.camera-{i}") == camera }
  })
}
