// The tests in server_tests/ use these to run the real server on a simulated network, disk and
// clock.
import json
import tasks
import server/access_test { Customer }
import server/request_search
import server/scenarios { Reply, TestClient, anonymous, kill, set_disk_fault, start, wait }
import server/two_worlds
import ./design { Design }
import ./geometry { Rect }
import ./server_tests/support/bodies {
  Alias, Lid, area, bank, camera, cap_layer, cap_with, chat_mark, desk, desk_layer, desktop_with,
  desktop_with_chat, layer, layout, mail, mail_mark, mark, scene, transition, whole,
}
import ./server_tests/support/painter { Monitor, Sent, Spot }
import ./server_tests/support/people { Person, Who, broadcaster, log_in, sign_up }
import ./server_tests/support/replies {
  answer_of, changes_in, edition_at, findings_in, frames_in, unsafe_reply,
}
import ./server_tests/support/studio {
  Age, Studio, draft_parts, draft_studio, dropped_captions, editions, fetch_editions, fetch_frames,
  open_studio, with_chat, with_pan,
}

with scenarios

pub fn with_server(scenario: fn()) { scenarios.run(main, scenario) }

pub fn crash_and_restart() {
  kill()
  start([])
}

test "only the streamer releases, and only the revision that they name" {
  with_server(() => {
    ann = sign_up("ann")
    hal = ann.add_helper("hal")
    expect ann.release(0).text_at("error") == "no_layouts"
    draft_parts(hal)
    expect hal.release(8).status() == 403
    for revision in [7, 9] {
      expect ann.release(revision).text_at("error") == "stale_revision"
    }

    expect ann.get("release").status() == 404

    released = ann.release(8)
    expect released.status() == 201 and released.json_at("layouts") == `["work","brb"]`
    expect hal.get("release").body == released.body

    expect hal.withdraw().status() == 403
    expect ann.withdraw().status() == 204
    expect ann.get("release").status() == 404
  })
}

test "a shared scene that breaks one layout stops the release, unless that one is left out" {
  with_server(() => {
    ann = sign_up("ann")
    draft_parts(ann)
    live = ann.release(8)

    logo = layer("logo", "cover", "#ffffff", area(0, 0, 10, 10))
    _ = ann.draft("scenes/badge", scene([]))
    _ = ann.draft("scenes/corner", scene([
      layer("cap", "source", "cap", whole),
      layer("badge", "scene", "badge", whole),
    ]))
    _ = ann.draft("layouts/corner", layout("corner"))
    expect ann.get("draft/check").json_at("safe") == "true"
    _ = ann.draft("scenes/badge", scene([logo]))

    refused = ann.release(12)
    expect refused.status() == 422 and refused.text_at("findings.0.of.layout") == "corner"
    expect refused.text_at("findings.0.faults.0.layer") == "badge/logo"
    expect ann.get("release").body == live.body

    expect ann.release(12, `,"layouts":["work","game"]`).text_at("error") == "unknown_layout"
    expect ann.release(12, `,"layouts":["work"]`).json_at("transitions") == "\{}"
    expect ann.release(12, `,"layouts":["work","brb"]`).text_at("transitions.out.to") == "brb"
  })
}

test "the broadcasting client gets what was released, whatever the draft says now" {
  with_server(() => {
    ann = sign_up("ann")
    draft_parts(ann, with_chat)
    client = broadcaster(ann.new_key())
    expect client.get("/broadcast").text_at("error") == "off_air"
    expect client.get("/broadcast/layouts/work/wide").status() == 404

    released = ann.release(11)
    expect client.get("/broadcast").body == released.body
    shrink = client.get("/broadcast/transitions/shrink/wide")
    expect shrink.text_at("release") == released.text_at("release")
    expect shrink.int_at("frames.size") == 31 and shrink.int_at("sources.cap.width") == 1200
    expect shrink.json_at("frames.30")
      == client.get("/broadcast/layouts/chat/wide").json_at("frames.0")
    expect shrink.json_at("frames.0.1.clip") == mail and not shrink.contains("mail")
    expect client.get("/broadcast/layouts/chat/vertical").int_at("screen.height") == 1920

    _ = ann.draft("scenes/desk", desk(area(0, 0, 1, 1)))
    _ = ann.draft("layouts/new", layout("show"))
    expect ann.release(13).status() == 422
    crash_and_restart()
    expect client.get("/broadcast/transitions/shrink/wide").body == shrink.body
    expect client.get("/broadcast/layouts/new/wide").status() == 404

    _ = ann.draft("scenes/desk", desk())
    expect ann.release(14, `,"layouts":["work"]`).status() == 201
    expect client.get("/broadcast/layouts/chat/wide").status() == 404
    expect client.get("/broadcast/transitions/shrink/wide").status() == 404

    _ = ann.withdraw()
    expect client.get("/broadcast/layouts/work/wide").text_at("error") == "off_air"
  })
}

test "a wider private mark withholds what shows it, and stops the next release" {
  with_server(() => {
    ann = sign_up("ann")
    hal = ann.add_helper("hal")
    draft_parts(ann)
    _ = ann.release(8)
    client = broadcaster(ann.new_key())
    live = client.get("/broadcast/layouts/work/wide")
    wider = ann.get("draft").json_at("design.sources.desktop").replace("300", "301")
    expect hal.draft("sources/desktop", wider).int_at("revision") == 9
    expect ann.release(8).status() == 409
    expect ann.release(9).text_at("findings.0.faults.0.kind") == "exposed"
    expect live.status() == 200 and client.get("/broadcast/layouts/work/wide").status() == 409
  })
}

test "a new private mark withholds what shows it, until a cover for it is released" {
  with_server(() => {
    studio = open_studio(with_pan)
    studio.bob_marks("bank", bank)
    studio.expect_withheld(["work wide", "out wide"])

    covered = desk(above: [layer("safe", "cover", "#000000", bank)])
    expect studio.bob.draft("scenes/desk", covered).status() == 200
    studio.expect_withheld(["work wide", "out wide"])
    crash_and_restart()
    studio.expect_withheld(["work wide", "out wide"])

    released = studio.ann.release(11)
    expect released.json_at("withheld") == "[]"
    expect studio.client.get("/broadcast").body == released.body
    expect fetch_editions(studio.client).all(reply => reply.status() == 200)
  })
}

test "a new private mark that only a pan crosses withholds the pan" {
  with_server(() => {
    studio = open_studio(with_pan)
    studio.bob_marks("pin", area(620, 500, 20, 20))
    studio.expect_withheld(["work wide", "out wide", "out vertical"])
  })
}

test "a new mark withholds nothing if it's under a released cover, or is a readable one" {
  with_server(() => {
    studio = open_studio(with_pan)
    studio.bob_marks("code", area(1600, 50, 100, 100))
    studio.expect_withheld([])

    hidden = ",\"readable\":[{mark("clock", mail)}],\"private\""
    desktop = desktop_with([mail_mark]).replace(`,"private"`, hidden)
    expect studio.bob.draft("sources/desktop", desktop).int_at("recheck.findings.size") > 0
    studio.expect_withheld([])
  })
}

test "the marks of a resized source are scaled to the size that was released" {
  with_server(() => {
    studio = open_studio(with_pan)
    large_mail = mark("mail", area(3000, 0, 840, 600))
    doubled = desktop_with([large_mail], 3840, 2160)
    expect studio.ann.draft("sources/desktop", doubled).text_at("error") == "would_unmark"
    expect studio.ann.draft("sources/desktop{studio.ann.unmark()}", doubled).status() == 200
    studio.expect_withheld([])

    with_bank = desktop_with([large_mail, mark("bank", area(2600, 800, 600, 600))], 3840, 2160)
    expect studio.bob.draft("sources/desktop", with_bank).status() == 200
    studio.expect_withheld(["work wide", "out wide"])
  })
}

test "a mark that races a release and a fetch protects whichever release is live" {
  with_server(() => {
    studio = open_studio(with_pan)
    with_bank = desktop_with([mail_mark, mark("bank", bank)])
    replies = simulate(only: [], () => tasks.map_index(4, i => match i {
      0 => studio.ann.release(9)
      1 => studio.bob.draft("sources/desktop", with_bank)
      2 => studio.client.get("/broadcast/layouts/work/vertical")
      else => studio.client.get("/broadcast/layouts/work/wide")
    }))

    expect replies[1].status() == 200 and replies[2].status() == 200
    expect replies[3].status() == 200 or replies[3].body == unsafe_reply
    live_id = if replies[0].status() == 201 { replies[0].text_at("release") } else { studio.first }
    studio.expect_withheld(["work wide", "out wide"], live_id)
  })
}

type Marking = bob_adds(Spot) | ann_replaces(Monitor, Spot?) | ann_deletes | bob_covers_all | crash

type Markings = List<Marking> where it.size <= 6

test "an edition is withheld just while its frames show what's private now" (steps: Markings) {
  set_time_limit(2m)
  with_server(() => {
    studio = open_studio(with_pan)
    sent = studio.sent.map(reply => json.decode<Sent>(reply.body))
    var monitor = Monitor.released, spots = List<Spot>()
    for step in [Marking.ann_deletes] + steps {
      if step is :ann_replaces(other, _) { monitor = other }
      if step is :ann_replaces(_, _) | :ann_deletes { spots.clear() }
      if step is :bob_adds(spot) | :ann_replaces(_, some(spot)) { spots.push(spot) }

      private = spots.map(spot => mark("spot", json.encode(spot.on(monitor))))
      desktop = desktop_with(private, monitor.width, monitor.height)
      path = "sources/desktop{studio.ann.unmark()}"
      match step {
        :bob_adds(_) => expect studio.bob.draft("sources/desktop", desktop).status() == 200
        :ann_replaces(_, _) => expect studio.ann.draft(path, desktop).status() == 200
        :ann_deletes => _ = studio.ann.delete("draft/{path}")
        :bob_covers_all =>
          _ = studio.bob.draft("scenes/desk", scene([layer("all", "cover", "#000000", whole)]))
        :crash => crash_and_restart()
      }

      var exposing = List<Text>()
      for i, (_, name, edition) in editions {
        if spots.any(spot => sent[i].shows(spot.on(monitor), monitor)) {
          exposing.push("{name} {edition}")
        }
      }

      studio.expect_withheld(exposing)
    }
  })
}

test "a key reaches only its own studio's release, until it's revoked or the streamer leaves" {
  with_server(() => {
    (ann, bo) = (sign_up("ann"), sign_up("bo"))
    draft_parts(ann)
    _ = ann.release(8)
    expect ann.add_helper("hal").new_key().status() == 403
    expect Person { ..bo, studio: ann.studio }.new_key().status() == 404
    expect broadcaster(bo.new_key()).get("/broadcast").status() == 404
    expect ann.client.get("/broadcast").status() == 401

    (first, second) = (ann.new_key(), ann.new_key())
    expect ann.get("keys").int_at("keys.size") == 2
    with_key = Person { ..ann, client: broadcaster(first) }
    expect with_key.get("draft").status() == 401 and with_key.release(8).status() == 401

    expect ann.delete("keys/{first.text_at("id")}").status() == 204
    expect broadcaster(first).get("/broadcast").status() == 401
    expect broadcaster(second).get("/broadcast").status() == 200
    expect ann.client.delete("/me").status() == 204
    wait(1m)
    expect broadcaster(second).get("/broadcast").status() == 401
  })
}

type Action =
  | set_lid(who: Who, lid: Lid)
  | release(who: Who, is_stale: Bool, only_work: Bool)
  | withdraw(Who)
  | dismiss_or_rehire
  | crash

type Actions = List<Action> where it.size <= 12

data OnAir { revision: Int, lid: Lid, only_work: Bool }

// A studio `with_chat`, which Ann has released, and in which only the lid is edited.
data Model { revision: Int, lid: Lid, has_helper: Bool, live: OnAir? }

// Returns the status that the server should answer with.
fn Model.follow(edit self, action: Action) -> Int {
  match action {
    :set_lid(:hal, _) | :release(:hal, _, _) | :withdraw(:hal) if not @has_helper => 404
    :release(:hal, _, _) | :withdraw(:hal) => 403
    :set_lid(_, lid) => {
      @lid = lid
      @revision += 1
      200
    }
    :release(_, is_stale, only_work) => {
      if is_stale { return 409 }
      if not @lid.hides_mail { return 422 }
      @live = OnAir { revision: @revision, lid: @lid, only_work }
      201
    }
    :withdraw(_) => {
      @live = none
      204
    }
    :dismiss_or_rehire => {
      @has_helper = not @has_helper
      if @has_helper { 201 } else { 204 }
    }
    :crash => 200
  }
}

fn send(action: Action, ann: Person, hal: Person, model: Model) -> Reply {
  crew = [ann, hal]
  match action {
    :set_lid(who, lid) => {
      body = desk(area(1500, 0, 420, lid.height), lid.opacity)
      crew[Int(who)].draft("scenes/desk", body)
    }
    :release(who, is_stale, only_work) => {
      revision = if is_stale { model.revision - 1 } else { model.revision }
      crew[Int(who)].release(revision, if only_work { `,"layouts":["work"]` } else { "" })
    }
    :withdraw(who) => crew[Int(who)].withdraw()
    :dismiss_or_rehire if model.has_helper => ann.delete("helpers/{hal.id}")
    :dismiss_or_rehire => ann.client.post(ann.at("helpers"), `{"name":"hal"}`)
    :crash => {
      crash_and_restart()
      ann.get("draft")
    }
  }
}

test "the client always gets the last safe draft that the streamer released" (actions: Actions) {
  set_time_limit(2m)
  with_server(() => {
    ann = sign_up("ann")
    hal = ann.add_helper("hal")
    draft_parts(ann, with_chat)
    client = broadcaster(ann.new_key())
    expect ann.release(11).status() == 201
    released = OnAir { revision: 11, lid: :exact, only_work: false }
    var model = Model { revision: 11, lid: :exact, has_helper: true, live: released }
    for action in actions {
      reply = send(action, ann, hal, model)
      expect reply.status() == model.follow(action)
      expect ann.get("draft").int_at("revision") == model.revision

      work = client.get("/broadcast/layouts/work/wide")
      chat = client.get("/broadcast/layouts/chat/wide")
      if model.live is some(live) {
        expect client.get("/broadcast").int_at("revision") == live.revision
        expect work.json_at("frames.0.1.clip") == area(1500, 0, 420, live.lid.height)
        expect work.int_at("frames.0.1.opacity") == 100
        expect chat.status() == if live.only_work { 404 } else { 200 }
      } else {
        expect work.status() == 404 and chat.status() == 404
      }
    }
  })
}

test "the client is sent each piece's crop, place, clip and opacity, and each source's size" {
  with_server(() => {
    ann = sign_up("ann")
    (crop, at) = (area(1, 2, 30, 40), area(-5, 6, 70, 80))
    face = layer("face", "source", "camera", at, ",\"crop\":{crop},\"opacity\":60")
    _ = ann.draft("sources/camera", camera)
    _ = ann.draft("sources/unused", camera)
    _ = ann.draft("scenes/talk", scene([face, layer("lid", "cover", "#102030", mail)]))
    _ = ann.draft("layouts/talk", layout("talk"))
    _ = ann.release(4)
    sent = broadcaster(ann.new_key()).get("/broadcast/layouts/talk/wide")
    expect sent.json_at("screen") == `{"width":1920,"height":1080}`
    expect sent.json_at("sources") == `{"camera":{"width":640,"height":480}}`
    expect sent.int_at("frames.size") == 1 and sent.int_at("frames.0.size") == 2
    expect sent.json_at("frames.0.0.shows")
      == "\{\"source\":\{\"name\":\"camera\",\"crop\":{crop}}}"
    expect sent.json_at("frames.0.0.to") == at and sent.int_at("frames.0.0.opacity") == 60
    expect sent.json_at("frames.0.0.clip") == area(0, 6, 65, 80)
    expect sent.json_at("frames.0.1.shows") == `{"cover":"#102030"}`
  })
}

test "an edit that races a release never goes live unchecked" {
  with_server(() => {
    ann = sign_up("ann")
    hal = ann.add_helper("hal")
    draft_parts(ann)
    client = broadcaster(ann.new_key())
    replies = simulate(only: [], () => tasks.map_index(3, i => match i {
      0 => ann.release(8)
      1 => hal.draft("scenes/desk", desk(area(0, 0, 1, 1)))
      else => ann.release(9)
    }))

    expect replies[1].status() == 200 and replies[2].status() is 409 | 422
    live = client.get("/broadcast/layouts/work/wide")
    if replies[0].status() == 201 {
      expect live.json_at("frames.0.1.clip") == mail
    } else {
      expect replies[0].status() == 409 and live.status() == 404
    }
  })
}

test "a past release is listed as it was when live, and shown with its design" {
  with_server(() => {
    Studio { ann, bob, first, .. } = open_studio()
    design = ann.get("draft").json_at("design")
    fields = ann.get("release").body.trim_suffix(`,"withheld":[]}`)
    expect bob.get("releases").body == "\{\"releases\":[{fields},\"live\":true}]}"

    _ = bob.draft("scenes/show", scene([desk_layer]))
    second = ann.release(9, `,"layouts":["brb"]`).text_at("release")
    expect bob.history() == ["{second}*", first]
    expect bob.get("releases/{first}").body == "{fields},\"live\":false,\"design\":{design}}"
    expect bob.get("releases/{second}").json_at("live") == "true"
    expect bob.get("releases/{second}").json_at("design.transitions") == "\{}"
    expect bob.get("releases/nope").status() == 404
  })
}

test "the ten newest releases are kept, off the air too, until the account is deleted" {
  with_server(() => {
    Studio { ann, bob, first, .. } = open_studio()
    later = List.filled_by(9, _ => ann.release(8).text_at("release")).reversed()
    expect ann.release(7).status() == 409

    set_disk_fault(:full)
    expect ann.release(8).status() == 507
    set_disk_fault(:ok)
    expect ann.withdraw().status() == 204
    crash_and_restart()
    expect ann.history() == later + [first]

    newest = ann.release(8).text_at("release")
    expect ann.history() == ["{newest}*"] + later and ann.get("releases/{first}").status() == 404

    expect ann.client.delete("/me").status() == 204
    wait(1m)
    expect bob.get("releases").status() == 404 and bob.get("releases/{newest}").status() == 404
    expect sign_up("ann").get("releases").body == `{"releases":[]}`
  })
}

test "the changes show dropped captions, until the scene is saved back as it was" {
  with_server(() => {
    Studio { ann, bob, first, .. } = open_studio()
    _ = bob.draft("scenes/show", scene([desk_layer]))
    changes = ann.get("draft/changes")
    expect changes_in(changes) == dropped_captions and changes.text_at("release") == first
    expect changes.json_at("affected.0")
      == `{"of":{"layout":"work"},"edition":"wide","lost_captions":["cap"]}`

    _ = bob.draft("scenes/show", scene([desk_layer, cap_layer]))
    undone = bob.get("draft/changes")
    expect changes_in(undone) == [] and undone.int_at("revision") == 10
  })
}

test "an edition that crops a changed layer away isn't affected" {
  with_server(() => {
    Studio { ann, bob, .. } = open_studio()
    _ = bob.draft("scenes/desk", desk(color: "#ff0000"))
    expect changes_in(ann.get("draft/changes"))
      == [`scenes.changed ["desk"]`, "work wide []", "out wide []"]
  })
}

test "the changes are since the live release, or a kept one that's named" {
  with_server(() => {
    Studio { ann, bob, first, .. } = open_studio()
    _ = bob.draft("scenes/show", scene([desk_layer]))
    _ = ann.release(9, `,"layouts":["work"]`)
    expect changes_in(ann.get("draft/changes"))
      == [`layouts.added ["brb"]`, `transitions.added ["out"]`]
    expect changes_in(ann.get("draft/changes?since={first}")) == dropped_captions
    for id in ["", "nope"] { expect ann.get("draft/changes?since={id}").status() == 404 }
    expect ann.get("draft/changes?since={first}&since={first}").status() == 400

    _ = ann.withdraw()
    expect ann.get("draft/changes").status() == 404
    expect ann.get("draft/changes?since={first}").text_at("release") == first
  })
}

test "going back makes a new release of the old frames, and leaves the draft alone" {
  with_server(() => {
    Studio { ann, bob, client, first, sent } = open_studio()
    _ = bob.draft("scenes/show", scene([desk_layer]))
    (second, draft) = (ann.release(9).text_at("release"), ann.get("draft").body)
    for id in [first, "nope"] {
      refused = bob.restore(id)
      expect refused.status() == 403 and refused.text_at("error") == "streamer_only"
    }

    expect ann.restore("nope").status() == 404

    wait(1m)
    restored = ann.restore(first)
    expect restored.status() == 201 and restored.int_at("revision") == 8
    expect restored.json_at("withheld") == "[]"
    expect restored.text_at("released_at") > ann.get("releases/{second}").text_at("released_at")
    expect fetch_frames(client) == frames_in(sent)
    expect client.get("/broadcast").body == restored.body and not restored.contains(first)

    third = restored.text_at("release")
    expect ann.history() == ["{third}*", second, first]
    expect bob.get("releases").text_at("releases.0.restored_from") == first
    expect bob.get("releases/{third}").text_at("restored_from") == first
    expect ann.get("draft").body == draft
    expect changes_in(ann.get("draft/changes")) == dropped_captions
    expect changes_in(ann.get("draft/changes?since={second}")) == []
  })
}

test "a release that shows what's private now comes back only without those layouts" {
  with_server(() => {
    Studio { ann, bob, first, .. } = open_studio()
    _ = bob.draft("sources/desktop", desktop_with([mail_mark, mark("bank", bank)]))
    _ = bob.draft("scenes/desk", desk(above: [layer("safe", "cover", "#000000", bank)]))
    second = ann.release(10).text_at("release")
    expect findings_in(ann.restore(first))
      == ["work wide 0: bank exposed", "out wide 0: bank exposed"]
    expect ann.restore(first, `{"layouts":["nope"]}`).text_at("error") == "unknown_layout"
    expect ann.restore(first, `{"layouts":[]}`).text_at("error") == "no_layouts"
    expect ann.history() == ["{second}*", first]

    card = ann.restore(first, `{"layouts":["brb"]}`)
    expect card.status() == 201 and card.json_at("layouts") == `["brb"]`
    expect card.json_at("transitions") == "\{}"
    expect ann.restore(card.text_at("release"), `{"layouts":["work"]}`).text_at("error")
      == "unknown_layout"
  })
}

test "going back scales the draft's marks, and later ones withhold its editions" {
  with_server(() => {
    Studio { ann, bob, client, first, sent } = open_studio()
    frames = frames_in(sent)
    large_mail = mark("mail", area(3000, 0, 840, 600))
    _ = ann.draft("sources/desktop{ann.unmark()}", desktop_with([large_mail], 3840, 2160))
    expect ann.restore(first).status() == 201
    expect client.get("/broadcast/layouts/work/wide").json_at("sources.desktop")
      == `{"width":1920,"height":1080}`

    pin = mark("pin", area(1400, 1000, 40, 40))
    _ = bob.draft("sources/desktop", desktop_with([large_mail, pin], 3840, 2160))
    expect fetch_frames(client) == ["409", "409", frames[2], frames[3], "409", "409"]
    expect client.get("/broadcast").int_at("withheld.size") == 4
    expect findings_in(ann.restore(first))
      == ["work wide", "work vertical", "out wide", "out vertical"].map(
        edition => "{edition} 0: pin exposed"
      )
  })
}

test "each of the draft's 16 private marks counts, beside a release's own 16" {
  with_server(() => {
    Studio { ann, .. } = open_studio()
    row = List.filled_by(16, i => mark("m{i}", area(1500 + 20 * i, 0, 10, 10)))
    _ = ann.draft("sources/desktop{ann.unmark()}", desktop_with(row))
    full = ann.release(9).text_at("release")

    lower = List.filled_by(16, i => mark("m{i}", area(1500 + 20 * i, 290, 10, 10)))
    _ = ann.draft("sources/desktop{ann.unmark()}", desktop_with(lower))
    expect ann.restore(full).status() == 201

    last = mark("m15", area(1800, 290, 10, 11))
    _ = ann.draft("sources/desktop", desktop_with(lower[..15] + [last]))
    expect findings_in(ann.restore(full)) == ["work wide 0: m15 exposed", "out wide 0: m15 exposed"]
  })
}

test "a release comes back from off the air, though the draft is broken" {
  with_server(() => {
    Studio { ann, bob, client, first, sent } = open_studio()
    _ = bob.delete("draft/scenes/card")
    _ = bob.draft("sources/cam", camera)
    changes = ann.get("draft/changes")
    expect changes_in(changes) == [
      `sources.added ["cam"]`,
      `scenes.removed ["card"]`,
      "brb wide []",
      "brb vertical []",
      "out wide []",
      "out vertical []",
    ]

    _ = ann.withdraw()
    crash_and_restart()
    expect ann.history() == [first] and ann.get("draft/changes").status() == 404
    expect ann.get("draft/changes?since={first}").body == changes.body
    expect ann.restore(first).status() == 201 and fetch_frames(client) == frames_in(sent)

    hidden = ",\"readable\":[{mark("clock", mail)}],\"private\""
    desktop = desktop_with([mail_mark]).replace(`,"private"`, hidden)
    expect bob.draft("sources/desktop", desktop).status() == 200
    expect ann.restore(first).status() == 201 and fetch_frames(client) == frames_in(sent)
  })
}

test "restoring the oldest release drops it, and a retry still gets the first reply" {
  with_server(() => {
    Studio { ann, first, .. } = open_studio()
    design = ann.get("releases/{first}").json_at("design")
    later = List.filled_by(9, _ => ann.release(8, `,"layouts":["brb"]`).text_at("release"))
    retrying = ann.keyed("k")
    restored = retrying.restore(first)
    newest = restored.text_at("release")
    expect restored.status() == 201 and ann.history() == ["{newest}*"] + later.reversed()
    expect ann.get("releases/{first}").status() == 404 and ann.restore(first).status() == 404
    expect ann.get("releases/{newest}").json_at("design") == design

    retried = retrying.restore(first)
    expect retried.status() == 201 and retried.body == restored.body
    expect ann.history() == ["{newest}*"] + later.reversed()
  })
}

test "a restore goes by the marks as they are when it takes effect, whatever else is edited" {
  with_server(() => {
    Studio { ann, bob, client, first, sent } = open_studio()
    frames = frames_in(sent)
    is_exposed = each(true, false)
    spot = mark("spot", if is_exposed { bank } else { mail })
    _ = ann.draft("sources/desktop{ann.unmark()}", desktop_with([]))
    unmarked = ann.release(9).text_at("release")
    replies = simulate(only: [], () => tasks.map_index(3, i => match i {
      0 => ann.restore(unmarked)
      1 => bob.draft("scenes/card", scene([layer("gap", "scene", "missing", whole)]))
      else => {
        expect bob.draft("sources/desktop", desktop_with([spot])).status() == 200
        bob.get("releases")
      }
    }))

    // If Bob saw no third release once his mark was saved, the restore took effect after it.
    if is_exposed and replies[2].int_at("releases.size") == 2 {
      expect findings_in(replies[0]) == ["work wide 0: spot exposed", "out wide 0: spot exposed"]
      expect ann.history() == ["{unmarked}*", first]
    } else {
      expect replies[0].status() == 201
      expect ann.history() == ["{replies[0].text_at("release")}*", unmarked, first]
    }

    expect replies[1].status() == 200
    expect fetch_frames(client)
      == List<Text>.filled_by(6, i => if is_exposed and i is 0 | 4 { "409" } else { frames[i] })
  })
}

test "a restore that races the release which would drop it, and its own retry, is made once" {
  with_server(() => {
    Studio { ann, first, .. } = open_studio()
    later = List.filled_by(9, _ => ann.release(8).text_at("release")).reversed()
    retrying = ann.keyed("k")
    replies = simulate(only: [], () => tasks.map_index(3, i => match i {
      0 | 1 => retrying.restore(first)
      else => ann.release(8)
    }))

    expect replies[0].body == replies[1].body
    if answer_of(replies[2]) == "409 superseded" {
      expect ann.history() == ["{replies[0].text_at("release")}*"] + later
      return
    }

    released = "{replies[2].text_at("release")}*"
    if replies[0].status() == 201 {
      expect ann.history() == [released, replies[0].text_at("release")] + later[..8]
    } else {
      expect replies[0].status() == 404 and ann.history() == [released] + later
    }
  })
}

const edition_names: List<Text> = editions.map(((_, name, edition)) => "{name} {edition}")

// A restore's `age` wraps round, so that it always names a kept release.
type Turn =
  | edit_and_release(lid: Lid, has_captions: Bool, only_work: Bool)
  | mark(Spot?, Monitor)
  | restore(age: Age, only_work: Bool)
  | withdraw
  | crash

type Turns = List<Turn> where it.size <= 8

// A release, with what the client was sent of it and the design that the crew was shown.
data Aired { id: Text, frames: List<Text>, design: Text }

fn Studio.aired(self, reply: Reply) -> Aired {
  id = reply.text_at("release")
  Aired { id, frames: fetch_frames(@client), design: @ann.get("releases/{id}").json_at("design") }
}

// Releases the draft, and checks what the changes said beforehand against what the client then got.
fn Studio.release_as_foretold(self, past: [Aired], only_work: Bool) -> Aired? {
  foretold = past.map(aired => @bob.get("draft/changes?since={aired.id}"))
  chosen = if only_work { `,"layouts":["work"]` } else { "" }
  reply = @ann.release(foretold[0].int_at("revision"), chosen)
  if reply.status() == 422 { return none }

  new = @aired(reply)
  for age, changes in foretold {
    listed =
      List.filled_by(changes.int_at("affected.size"), i => edition_at(changes, "affected.{i}"))
    for i, edition in edition_names {
      (was, now) = (past[age].frames[i], new.frames[i])
      if now != "404" { expect listed.has(edition) == (was != "404" and was != now) }
    }
  }

  new
}

// `private` is the desktop's only mark in the draft.
fn Studio.restore_if_hidden(
  self,
  past: Aired,
  only_work: Bool,
  private: (Rect, Monitor)?,
) -> Aired? {
  frames = List<Text>.filled_by(6, i => if only_work and i >= 2 { "404" } else { past.frames[i] })
  var exposing = List<Text>()
  for i, sent in frames {
    if sent != "404"
        and private is some((spot, monitor))
        and json.decode<Sent>("\{\"frames\":{sent}}").shows(spot, monitor) {
      exposing.push(edition_names[i])
    }
  }

  reply = @ann.restore(past.id, if only_work { `{"layouts":["work"]}` } else { "\{}" })
  if not exposing.is_empty() {
    expect findings_in(reply).size == exposing.size
    for i, edition in exposing { expect edition_at(reply, "findings.{i}") == edition }
    return none
  }

  new = @aired(reply)
  expect new.frames == frames
  new
}

test "the past is kept, compared and restored as the client saw it" (turns: Turns) {
  set_time_limit(3m)
  with_server(() => {
    studio = open_studio()
    Studio { ann, bob, .. } = studio
    var past: List<Aired> = [studio.aired(ann.get("release"))], is_live = true
    var private: (Rect, Monitor)? = none
    for turn in [Turn.mark(none, :released)] + turns {
      var new: Aired? = none
      match turn {
        :edit_and_release(lid, has_captions, only_work) => {
          layers: List<Text> = if has_captions { [desk_layer, cap_layer] } else { [desk_layer] }
          _ = bob.draft("scenes/show", scene(layers))
          _ = bob.draft("scenes/desk", desk(area(1500, 0, 420, lid.height), lid.opacity))
          new = studio.release_as_foretold(past, only_work)
        }
        :mark(spot, monitor) => {
          private = spot.map(each => (each.on(monitor), monitor))
          marks: List<Text> = if private is some((at, _)) {
            [mark("spot", json.encode(at))]
          } else {
            []
          }

          desktop = desktop_with(marks, monitor.width, monitor.height)
          expect ann.draft("sources/desktop{ann.unmark()}", desktop).status() == 200
        }
        :restore(age, only_work) =>
          new = studio.restore_if_hidden(past[age % past.size], only_work, private)
        :withdraw => {
          _ = ann.withdraw()
          is_live = false
        }
        :crash => crash_and_restart()
      }

      if new is some(aired) {
        past.insert(0, aired)
        is_live = true
      }

      ids = past.map(aired => aired.id)
      expect ann.history() == [if is_live { "{ids[0]}*" } else { copy ids[0] }] + ids[1..]
      for aired in past {
        expect bob.get("releases/{aired.id}").json_at("design") == aired.design
      }
    }
  })
}

test "past releases are closed to a stranger and to the studio's key" {
  with_server(() => {
    Studio { ann, client, first, .. } = open_studio()
    cat = sign_up("cat")
    for (outsider, status) in [
      (Person { ..cat, studio: ann.studio }, 404),
      (Person { ..ann, client }, 401),
    ] {
      for path in ["releases", "releases/{first}", "draft/changes", "draft/changes?since={first}"] {
        expect outsider.get(path).status() == status
      }

      expect outsider.restore(first).status() == status
    }

    draft_parts(cat)
    expect cat.release(8).status() == 201
    expect cat.get("releases/{first}").status() == 404 and cat.restore(first).status() == 404
    expect cat.get("draft/changes?since={first}").status() == 404
  })
}

// The reply to an edit that rechecks this layout and the transition "out", and finds nothing.
fn safe_edit(revision: Int, layout_name: Str) -> Text {
  checked = "[\{\"layout\":\"{layout_name}\"},\{\"transition\":\"out\"}]"
  "\{\"revision\":{revision},\"recheck\":\{\"checked\":{checked},\"findings\":[]}}"
}

fn as_gaming_pc(body: Str) -> Text { body.replace(`"desktop"`, `"gaming-pc"`) }

test "a helper renames a source, which keeps its marks and its layers" {
  with_server(() => {
    (ann, bob) = draft_studio()
    before = ann.get("draft").json_at("design")
    renamed = bob.rename("desktop", "gaming-pc")
    expect renamed.status() == 200 and renamed.body == safe_edit(9, "work")
    expect ann.get("draft").body == "\{\"revision\":9,\"design\":{as_gaming_pc(before)}}"

    by_bob = bob.draft("sources/gaming-pc", desktop_with([]))
    expect by_bob.status() == 403 and by_bob.text_at("error") == "streamer_only"
    by_ann = ann.draft("sources/gaming-pc", desktop_with([]))
    expect by_ann.status() == 409 and by_ann.text_at("error") == "would_unmark"
  })
}

test "the client is told a new name only once it's released" {
  with_server(() => {
    Studio { ann, bob, client, sent, .. } = open_studio()
    expect bob.rename("desktop", "gaming-pc").status() == 200
    expect client.get("/broadcast/layouts/work/wide").body == sent[0].body
    expect changes_in(ann.get("draft/changes")) == [
      `sources.added ["gaming-pc"]`,
      `sources.removed ["desktop"]`,
      `scenes.changed ["desk"]`,
      "work wide []",
      "work vertical []",
      "out wide []",
      "out vertical []",
    ]

    expect ann.release(9).status() == 201
    expect fetch_frames(client) == frames_in(sent).map(each => as_gaming_pc(each))
    expect client.get("/broadcast/layouts/work/wide").json_at("sources")
      == as_gaming_pc(sent[0].json_at("sources"))
  })
}

test "a source is renamed in an unsafe draft, whose findings have the new name" {
  with_server(() => {
    (_, bob) = draft_studio()
    _ = bob.draft("scenes/desk", desk(opacity: 90))
    renamed = bob.rename("desktop", "gaming-pc")
    expect renamed.int_at("revision") == 10 and renamed.int_at("recheck.findings.size") == 2
    for i, edition in ["work wide", "out wide"] {
      finding = "recheck.findings.{i}"
      expect edition_at(renamed, finding) == edition and renamed.int_at("{finding}.frame") == 0
      expect ["kind", "source", "region"].map(
        field => renamed.text_at("{finding}.faults.0.{field}")
      ) == ["exposed", "gaming-pc", "mail"]
    }
  })
}

test "a layer that named a missing source shows the renamed one, and a scene keeps its name" {
  with_server(() => {
    (_, bob) = draft_studio()
    face = layer("face", "source", "cam", area(0, 0, 640, 480))
    _ = bob.draft("sources/desk", camera)
    _ = bob.draft("scenes/card", scene([layer("fill", "cover", "#000000", whole), face]))
    scenes = bob.get("draft").json_at("design.scenes")
    expect bob.rename("desk", "cam").body == safe_edit(11, "brb")
    expect bob.get("draft").json_at("design.scenes") == scenes
  })
}

test "a refused rename changes nothing" {
  with_server(() => {
    (ann, bob) = draft_studio()
    before = ann.get("draft").body
    for to in ["cap", "desktop"] {
      refused = bob.rename("desktop", to)
      expect refused.status() == 409 and refused.text_at("error") == "name_taken"
    }

    for from in ["desktop", "nope", "No-Name"] {
      expect bob.rename(from, "Gaming PC").status() == 400
      expect bob.client.post(bob.at("draft/sources/{from}/rename"), "\{}").status() == 400
    }

    for from in ["nope", "No-Name", "desk"] { expect bob.rename(from, "cap").status() == 404 }
    expect Person { ..sign_up("cat"), studio: ann.studio }.rename("desktop", "pc").status() == 404
    expect Person { ..ann, client: broadcaster(ann.new_key()) }.rename("desktop", "pc").status()
      == 401
    expect ann.get("draft").body == before
  })
}

test "a source is renamed in a full draft, once under one key, and stays so" {
  with_server(() => {
    (ann, bob) = draft_studio()
    for i in 0..98 { expect bob.draft("sources/n{i}", camera).status() == 200 }
    cap = ann.get("draft").json_at("design.sources.cap")
    retrying = bob.keyed("k")
    for _ in 0..2 {
      expect retrying.rename("cap", "subtitles").body == safe_edit(107, "work")
    }

    crash_and_restart()
    draft = ann.get("draft")
    expect draft.int_at("revision") == 107 and draft.json_at("design.sources.subtitles") == cap
    expect draft.text_at("design.scenes.show.layers.1.name") == "cap"
    expect draft.text_at("design.scenes.show.layers.1.shows.source") == "subtitles"
    expect answer_of(bob.draft("sources/cap", camera)) == "403 streamer_only"
    expect answer_of(ann.draft("sources/cap", camera)) == "409 was_renamed"
    expect answer_of(ann.draft("sources/cap?reuse=true", camera)) == "409 over_quota"
  })
}

test "the streamer may give a source's old name to another" {
  with_server(() => {
    (ann, _) = draft_studio()
    expect ann.rename("desktop", "gaming-pc").status() == 200
    expect ann.draft("sources/desktop?reuse=true", camera).body
      == `{"revision":10,"recheck":{"checked":[],"findings":[]}}`
    expect not ann.get("draft").json_at("design.scenes").contains("desktop")
    expect ann.get("draft/check").json_at("findings") == "[]"
  })
}

test "a rename lifts no withholding, and a mark under the new name protects what's live" {
  with_server(() => {
    studio = open_studio(with_pan)
    studio.bob_marks("bank", bank)
    expect studio.bob.rename("desktop", "gaming-pc").status() == 200
    expect studio.ann.draft("sources/desktop?reuse=true", camera).status() == 200
    studio.expect_withheld(["work wide", "out wide"])

    expect studio.bob.rename("gaming-pc", "pc").status() == 200
    marks: List<Text> = [mail_mark, mark("bank", bank), mark("pin", area(620, 500, 20, 20))]
    expect studio.bob.draft("sources/pc", desktop_with(marks)).status() == 200
    crash_and_restart()
    studio.expect_withheld(["work wide", "out wide", "out vertical"])

    expect studio.ann.delete("draft/sources/pc{studio.ann.unmark()}").status() == 200
    studio.expect_withheld([])
    expect studio.bob.draft("sources/pc", desktop_with(marks[..2])).status() == 200
    studio.expect_withheld(["work wide", "out wide"])
  })
}

test "going back to before a rename heeds the renamed source's marks" {
  with_server(() => {
    Studio { ann, bob, client, first, sent } = open_studio()
    frames = frames_in(sent)
    _ = bob.rename("desktop", "gaming-pc")
    expect ann.release(9).status() == 201
    restored = ann.restore(first).text_at("release")
    expect fetch_frames(client) == frames

    _ = bob.draft("sources/gaming-pc", desktop_with([mail_mark, mark("bank", bank)]))
    expect fetch_frames(client) == ["409", frames[1], frames[2], frames[3], "409", frames[5]]
    for id in [first, restored] {
      expect findings_in(ann.restore(id))
        == ["work wide 0: bank exposed", "out wide 0: bank exposed"]
    }
  })
}

test "a renamed source's marks leave alone a later release of another under its old name" {
  with_server(() => {
    (ann, bob) = draft_studio()
    _ = bob.rename("desktop", "gaming-pc")
    _ = ann.draft("sources/desktop?reuse=true", desktop_with([]))
    _ = bob.draft("scenes/card", scene([layer("second", "source", "desktop", whole)]))
    expect ann.release(11).status() == 201
    expect ann.get("release").json_at("withheld") == "[]"
  })
}

test "a source that's renamed to a deleted one's name doesn't get its former names" {
  with_server(() => {
    Studio { ann, bob, .. } = open_studio()
    _ = ann.draft("sources/cam", camera)
    _ = ann.draft("scenes/card", scene([layer("face", "source", "cam", whole)]))
    with_cam = ann.release(10).text_at("release")
    expect bob.rename("cam", "old").status() == 200
    expect bob.delete("draft/sources/old").status() == 200
    expect bob.rename("desktop", "old").status() == 200
    expect ann.withheld() == [] and ann.restore(with_cam).status() == 201

    expect bob.draft("sources/old", desktop_with_chat).status() == 200
    expect ann.withheld() == ["work wide", "out wide"]
  })
}

test "a deleted source that's saved again has its former names, whoever had its name meanwhile" {
  with_server(() => {
    Studio { ann, bob, client, .. } = open_studio()
    expect ann.rename("desktop", "pc").status() == 200
    expect ann.delete("draft/sources/pc?unmark=true&revision=9").status() == 200
    expect bob.rename("cap", "pc").status() == 200 and bob.rename("pc", "cap").status() == 200
    expect ann.draft("sources/pc?reuse=true", desktop_with_chat).status() == 200
    expect ann.withheld() == ["work wide", "out wide"]
    refused = client.get("/broadcast/layouts/work/wide")
    expect refused.status() == 409 and refused.body == unsafe_reply
  })
}

test "a helper can't give a marked source's old name to another, but can give it back" {
  with_server(() => {
    Studio { bob, .. } = open_studio()
    expect bob.draft("sources/cam", camera).status() == 200
    expect bob.rename("desktop", "spare").status() == 200
    expect bob.rename("cap", "words").status() == 200
    for _ in 0..2 {
      for query in ["", "?reuse=true"] {
        for reply in [
          bob.draft("sources/desktop{query}", desktop_with([])),
          bob.draft("sources/cap{query}", cap_with([])),
          bob.rename("cam", "desktop", query),
        ] {
          expect answer_of(reply) == "403 streamer_only"
        }
      }

      crash_and_restart()
    }

    expect bob.get("draft").int_at("revision") == 11
    expect bob.rename("spare", "desktop").int_at("revision") == 12
  })
}

fn renamed_to(refused: Reply) -> Text {
  expect answer_of(refused) == "409 was_renamed"
  refused.text_at("now")
}

test "a save under a source's old name is refused, and says what it's called now" {
  with_server(() => {
    Studio { ann, bob, .. } = open_studio()
    expect bob.rename("desktop", "x").status() == 200 and bob.rename("x", "pc").status() == 200
    expect renamed_to(ann.draft("sources/desktop", desktop_with_chat)) == "pc"
    expect ann.withheld() == []

    expect ann.draft("sources/pc", desktop_with_chat).int_at("revision") == 11
    expect ann.withheld() == ["work wide", "out wide"] and ann.release(11).status() == 422

    expect renamed_to(ann.draft("sources/desktop", camera)) == "pc"
    expect ann.draft("sources/desktop?reuse=1", camera).status() == 400
    expect ann.draft("sources/desktop?reuse=true", camera).status() == 200
  })
}

test "a helper may reuse an unmarked source's old name, and the last to leave a name holds it" {
  with_server(() => {
    Studio { ann, bob, .. } = open_studio()
    expect bob.draft("sources/cam", camera).status() == 200
    expect bob.rename("cam", "face").status() == 200
    marked = desktop_with([chat_mark], 640, 480)
    expect renamed_to(bob.draft("sources/cam", marked)) == "face"
    expect bob.draft("sources/cam?reuse=true", marked).int_at("revision") == 11

    expect bob.rename("cam", "side").status() == 200
    expect answer_of(bob.rename("face", "cam")) == "403 streamer_only"
    expect renamed_to(ann.rename("face", "cam")) == "side"
  })
}

test "reuse is true or false, and is harmless where no name is held" {
  with_server(() => {
    ann = sign_up("ann")
    expect ann.draft("sources/camera?reuse=true", camera).int_at("revision") == 1
    for query in ["=", "", "=1", "=0", "=on", "=yes", "=TRUE", "=true+", "=false&reuse=true"] {
      expect ann.draft("sources/camera?reuse{query}", camera).status() == 400
      expect ann.rename("camera", "face", "?reuse{query}").status() == 400
    }

    expect ann.rename("camera", "face", "?reuse=true").int_at("revision") == 2
  })
}

type Marked = unmarked | private | readable

// A save always has the marks that the source had, if it's in the draft.
type Naming =
  | save(who: Who, name: Alias, marked: Marked, reuse: Bool?)
  | rename(who: Who, from: Alias, to: Alias, reuse: Bool?)
  | delete(Alias)

type Namings = List<Naming> where it.size <= 12

// A source, which may have been deleted, and the names that it was the last to be renamed from.
data Named { name: Alias, marked: Marked, is_deleted: Bool = false, left: List<Alias> = [] }

data Roster { sources: List<Named> = [] }

fn Roster.find(self, name: Alias) -> Size? {
  @sources.find_where(source => source.name == name and not source.is_deleted)
}

// What's said to a request that gives this name to a new source, or to the one called `from`.
fn Roster.objection(self, who: Who, name: Alias, from: Alias?, reuse: Bool?) -> Text? {
  holder = try @sources.first_where(source => source.left.has(name) and not source.is_deleted)
  if holder.name == from { return none }
  if who is :hal and holder.marked is not :unmarked { return "403 streamer_only" }
  if reuse == true { none } else { "409 was_renamed {holder.name.name}" }
}

// Returns what the server should answer.
fn Roster.follow(edit self, naming: Naming) -> Text {
  match naming {
    :save(who, name, marked, reuse) => if @find(name) is none {
      if @objection(who, name, none, reuse) is some(objection) { return objection }
      left = @sources.filter(source => source.name == name).flat_map(source => source.left)
      @sources.retain(source => source.name != name)
      @sources.push(Named { name, marked, left })
    }
    :rename(who, from, to, reuse) => {
      index = @find(from) else return "404 not_found"
      if @find(to) is not none { return "409 name_taken" }
      if @objection(who, to, from, reuse) is some(objection) { return objection }
      for edit source in @sources { source.left.retain(name => name != from) }
      @sources[index].left.push(from)
      @sources[index].name = to
    }
    :delete(name) => @sources[@find(name) else return "404 not_found"].is_deleted = true
  }

  "200"
}

fn Marked.source(self) -> Text {
  match self {
    :unmarked => copy camera
    :private => desktop_with([mail_mark])
    :readable => cap_with([mark("line", area(0, 0, 1200, 100))])
  }
}

fn reuse_query(reuse: Bool?) -> Text {
  if reuse is some(flag) { "?reuse={flag}" } else { "" }
}

test "a held name goes to another source only on request, and no other is refused" (
  marked: Marked,
  namings: Namings,
) {
  set_time_limit(2m)
  with_server(() => {
    ann = sign_up("ann")
    crew = [ann, ann.add_helper("hal")]
    first: List<Naming> = [
      :save(:hal, :desktop, marked, none),
      :rename(:hal, :desktop, :pc, none),
      :save(:hal, :spare, :unmarked, none),
    ]

    var roster = Roster {}, revision = 0
    for naming in first + namings {
      reply = match naming {
        :save(who, name, wanted, reuse) => {
          kept = roster.find(name).map(index => roster.sources[index].marked) else wanted
          crew[Int(who)].draft("sources/{name.name}{reuse_query(reuse)}", kept.source())
        }
        :rename(who, from, to, reuse) =>
          crew[Int(who)].rename(from.name, to.name, reuse_query(reuse))
        :delete(name) => ann.delete("draft/sources/{name.name}?unmark=true&revision={revision}")
      }

      holder = if answer_of(reply) == "409 was_renamed" { " {reply.text_at("now")}" } else { "" }
      expect answer_of(reply) + holder == roster.follow(naming)
      if reply.status() == 200 { revision += 1 }
      draft = ann.get("draft")
      sources = json.decode<Design>(draft.json_at("design")).sources
      expect draft.int_at("revision") == revision
      for name in Alias.all {
        expect sources.has(name.name) == (roster.find(name) is not none)
      }
    }
  })
}

// The scene "desk" shows the first of two captures, which trade names.
type Capture = shown | unused

type Move = rename(Capture, Alias) | mark(Capture, has_bank: Bool) | release | restore(Age) | crash

type Moves = List<Move> where it.size <= 9

// `names` has both captures' names at each revision from 9 on.
data Captures { names: List<[Alias; 2]>, has_bank: [Bool; 2] }

// Whether the bank is marked on a capture that has since had the shown one's name at this index.
fn Captures.is_exposed(self, released: Int) -> Bool {
  name = @names[released][0]
  [0, 1].any(i => @has_bank[i] and @names[released..].any(names => names[i] == name))
}

test "marks protect what's live and what's restored through any renames" (moves: Moves) {
  set_time_limit(3m)
  with_server(() => {
    (ann, bob) = draft_studio()
    _ = bob.draft("sources/spare", desktop_with([mail_mark]))
    client = broadcaster(ann.new_key())
    var model = Captures { names: [[:desktop, :spare]], has_bank: [false, false] }
    var past = List<(Text, Int)>()
    for move in [Move.release] + moves {
      latest = model.names.size - 1
      var names = model.names[latest]
      match move {
        :rename(capture, to) => {
          // Both are marked, so only Ann may give one a name that the other holds.
          var reply = bob.rename(names[Int(capture)].name, to.name)
          is_held = not names.has(to)
            and model.names.last_where(each => each.has(to))?.find(to) == 1 - Int(capture)
          if is_held {
            expect answer_of(reply) == "403 streamer_only"
            reply = ann.rename(names[Int(capture)].name, to.name, "?reuse=true")
          }

          expect reply.status() == if names.has(to) { 409 } else { 200 }
          names[Int(capture)] = to
          if reply.status() == 200 { model.names.push(names) }
        }
        :mark(capture, has_bank) => {
          marks: List<Text> = if has_bank { [mail_mark, mark("bank", bank)] } else { [mail_mark] }
          path = "sources/{names[Int(capture)].name}{ann.unmark()}"
          expect ann.draft(path, desktop_with(marks)).status() == 200
          model.has_bank[Int(capture)] = has_bank
          model.names.push(names)
        }
        :release | :restore(_) => {
          (reply, index) = if move is :restore(age) {
            (id, released) = past[age % past.size]
            (ann.restore(id), released)
          } else {
            (ann.release(9 + latest), latest)
          }

          expect reply.status() == if model.is_exposed(index) { 422 } else { 201 }
          if reply.status() == 201 { past.insert(0, (reply.text_at("release"), index)) }
        }
        :crash => crash_and_restart()
      }

      (live, sent) = (past[0].1, client.get("/broadcast/layouts/work/wide"))
      if model.is_exposed(live) {
        expect sent.body == unsafe_reply
      } else {
        expect not model.has_bank[0]
        expect sent.text_at("frames.0.0.shows.source.name") == model.names[live][0].name
      }
    }
  })
}

test "two renames and a new mark at the same time take turns, and the mark holds" {
  with_server(() => {
    studio = open_studio(with_pan)
    with_bank = desktop_with([mail_mark, mark("bank", bank)])
    replies = simulate(only: [], () => tasks.map_index(3, i => match i {
      0 => studio.ann.rename("desktop", "pc-0")
      1 => studio.bob.rename("desktop", "pc-1")
      else => studio.bob.draft("sources/desktop", with_bank)
    }))

    first = if replies[0].status() == 200 { 0 } else { 1 }
    expect replies[1 - first].status() == 404
    if replies[first].int_at("revision") == 11 {
      expect replies[2].int_at("revision") == 10
    } else {
      expect answer_of(replies[2]) == "403 streamer_only"
      expect studio.bob.draft("sources/pc-{first}", with_bank).int_at("revision") == 11
    }

    draft = studio.ann.get("draft")
    expect draft.text_at("design.scenes.desk.layers.0.shows.source") == "pc-{first}"
    expect draft.int_at("design.sources.pc-{first}.private.size") == 2
    studio.expect_withheld(["work wide", "out wide"])
  })
}

test "whatever fails, a rename is all or nothing, and a retry makes it once" {
  with_server(() => {
    (ann, _) = draft_studio()
    before = ann.get("draft").body
    renamed = as_gaming_pc(before).replace(`"revision":8`, `"revision":9`)
    retrying = ann.keyed("k")
    tried = simulate(() => retrying.rename("desktop", "gaming-pc"))
    draft = ann.get("draft").body
    expect draft == renamed or (draft == before and tried.end is not :status(200))
    expect retrying.rename("desktop", "gaming-pc").int_at("revision") == 9
    expect ann.get("draft").body == renamed
  })
}

// Releases the draft with a source that no layer shows, at revision 9.
fn Studio.release_with_cam(self) -> Text {
  expect @ann.draft("sources/cam", camera).status() == 200
  @ann.release(9).text_at("release")
}

// A check takes no simulated time. So Bob marks that source while the disk is slow, and a restore
// of that release which `requests` sends is checked again two seconds later.
fn Studio.with_slow_restores<T: Owned>(self, requests: fn() -> T) -> T {
  spot = mark("spot", area(0, 0, @ann.get("draft").int_at("revision"), 1))
  set_disk_fault(:slow(2s))
  (replies, marked) = tasks.all(
    () => {
      wait(100ms)
      requests()
    },
    () => @bob.draft("sources/cam", desktop_with([spot], 640, 480)),
  )

  set_disk_fault(:ok)
  expect marked.status() == 200
  replies
}

fn Studio.slow_restore(self, with_cam: Str, meanwhile: fn()) -> Reply {
  @with_slow_restores(() => {
    (_, restored) = tasks.all(
      () => {
        wait(100ms)
        meanwhile()
      },
      () => @ann.restore(with_cam),
    )

    restored
  })
}

test "going off the air stops a restore that's being checked, even from off the air" {
  with_server(() => {
    studio = open_studio()
    Studio { ann, client, first, .. } = studio
    second = studio.release_with_cam()
    for _ in 0..2 {
      restored = studio.slow_restore(second, () => expect ann.withdraw().status() == 204)
      expect answer_of(restored) == "409 superseded"
      expect client.get("/broadcast").text_at("error") == "off_air"
      expect ann.history() == [second, first]
    }

    expect ann.release(11).status() == 201
  })
}

test "a slow restore doesn't replace a quick one that was sent after it" {
  with_server(() => {
    studio = open_studio()
    Studio { ann, first, .. } = studio
    restored = studio.slow_restore(studio.release_with_cam(), () => {
      expect ann.restore(first, `{"layouts":["brb"]}`).status() == 201
    })

    expect answer_of(restored) == "409 superseded"
    expect ann.get("release").json_at("layouts") == `["brb"]` and ann.history().size == 3
  })
}

test "a request that's refused or only repeated supersedes nothing" {
  with_server(() => {
    studio = open_studio()
    Studio { ann, bob, first, .. } = studio
    second = studio.release_with_cam()
    retrying = ann.keyed("k")
    expect retrying.withdraw().status() == 204
    restored = studio.slow_restore(second, () => {
      replies = tasks.map_index(4, i => match i {
        0 => bob.withdraw()
        1 => ann.release(7)
        2 => ann.restore(first, `{"layouts":[]}`)
        else => retrying.withdraw()
      })

      expect replies.map(reply => answer_of(reply))
        == ["403 streamer_only", "409 stale_revision", "422 no_layouts", "204"]
    })

    expect restored.status() == 201 and ann.get("release").body == restored.body
  })
}

table Command   | takes_effect: Bool {
  slow_restore  | true
  quick_restore | true
  withdraw      | true
  bob_withdraws | false
  stale_release | false
}

type Commands = List<Command> where it.size <= 5

test "whichever finishes last, the last request to arrive decides what's on the air" (
  later: Commands,
) {
  set_time_limit(2m)
  with_server(() => {
    studio = open_studio()
    Studio { ann, bob, first, .. } = studio
    second = studio.release_with_cam()
    commands = [Command.slow_restore] + later
    replies = studio.with_slow_restores(() => tasks.map_index(commands.size, i => {
      wait(100ms * i)
      match commands[i] {
        :slow_restore => ann.restore(second)
        :quick_restore => ann.restore(first)
        :withdraw => ann.withdraw()
        :bob_withdraws => bob.withdraw()
        :stale_release => ann.release(7)
      }
    }))

    // Two slow restores may finish in either order.
    for i, command in commands {
      answer = answer_of(replies[i])
      expect match command {
        :slow_restore if commands[i + 1..].any(each => each is :quick_restore | :withdraw) =>
          answer == "409 superseded"
        :slow_restore if commands[i + 1..].has(:slow_restore) => answer is "201" | "409 superseded"
        :slow_restore | :quick_restore => answer == "201"
        :withdraw => answer == "204"
        :bob_withdraws => answer == "403 streamer_only"
        :stale_release => answer == "409 stale_revision"
      }
    }

    last = commands.find_last_where(command => command.takes_effect) else panic("the first does")
    if commands[last] is :withdraw {
      expect ann.get("release").status() == 404
    } else {
      expect ann.get("release").body == replies[last].body
    }

    expect ann.history().size == 2 + replies.count(reply => reply.status() == 201)
  })
}

test "a release, a restore and going off the air at the same time take turns" {
  with_server(() => {
    Studio { ann, first, .. } = open_studio()
    replies = simulate(only: [], () => tasks.map_index(3, i => match i {
      0 => ann.release(8, `,"layouts":["brb"]`)
      1 => ann.restore(first)
      else => ann.withdraw()
    }))

    aired = replies[..2].filter(reply => answer_of(reply) != "409 superseded")
    kept = aired.map(reply => reply.text_at("release")).sorted().reversed() + [first]
    is_live = ann.get("release").status() == 200
    expect replies[2].status() == 204 and not (is_live and aired.is_empty())
    expect ann.history() == [if is_live { "{kept[0]}*" } else { copy kept[0] }] + kept[1..]
  })
}

test "going off the air before a restart doesn't supersede a release after it" {
  with_server(() => {
    (ann, _) = draft_studio()
    for _ in 0..3 { expect ann.withdraw().status() == 204 }
    crash_and_restart()
    expect ann.release(8).status() == 201
  })
}

test "a stranger can't put or delete any part of a draft" {
  with_server(() => {
    ann = sign_up("ann")
    draft_parts(ann)
    before = ann.get("draft").body
    bo = Person { ..sign_up("bo"), studio: ann.studio }
    for (path, body) in [
      ("sources/cap", camera),
      ("scenes/desk", scene([])),
      ("layouts/work", layout("card")),
      ("transitions/out", transition("brb", "work")),
    ] {
      expect bo.draft(path, body).status() == 404
      expect bo.delete("draft/{path}").status() == 404
    }

    expect ann.get("draft").body == before
  })
}

// Sends the requests that the tests can't make up.
fn set_up_customer(name: Str) -> Customer {
  (streamer, spare) = (sign_up(name), log_in(name))
  (helper, dismissed) = (streamer.add_helper("{name}-helper"), streamer.add_helper("{name}-spare"))
  by_name = json.object().put("name", name).finish()
  expect helper.client.post("/studios/{helper.id}/helpers", by_name).status() == 201

  // The access test copies a layer out of `GET /draft`, by the same path for each customer. A
  // scene's name is in that path, so the customer's name goes on its layer instead.
  _ = streamer.draft("sources/{name}-camera", camera)
  _ = streamer.draft("scenes/face", scene([layer("{name}-face", "source", "{name}-camera", whole)]))
  _ = streamer.draft("scenes/blank", scene([layer("{name}-lid", "cover", "#000000", whole)]))
  _ = streamer.draft("scenes/talk", scene([layer("{name}-all", "scene", "face", whole)]))
  _ = streamer.draft("layouts/{name}-talk", layout("talk"))
  _ = streamer.draft("transitions/{name}-again", transition("{name}-talk", "{name}-talk"))
  released = streamer.release(6).text_at("release")
  draft_parts(streamer)
  expect streamer.rename("{name}-camera", "{name}-webcam", "?reuse=true").status() == 200

  // The tests repeat this save. It has no marks, since taking one off works at only one revision.
  options = "unmark=true&revision=0&reuse=true"
  expect streamer.draft("sources/{name}-webcam?{options}", camera).status() == 200
  expect streamer.get("draft/changes?since={released}").status() == 200
  for edition in ["wide", "vertical"] {
    expect streamer.get("draft/layouts/{name}-talk/{edition}").status() == 200
    expect streamer.get("draft/transitions/{name}-again/{edition}/0").status() == 200
  }

  expect streamer.release(16, `,"layouts":["work","brb"]`).status() == 201
  expect streamer.get("draft/changes").contains("{name}-talk")
  key = streamer.new_key("{name}-key")
  client = TestClient { ..broadcaster(key), name: "{name}-client" }
  dismissal = streamer.client.new_request("DELETE", streamer.at("helpers/{dismissed.id}"), "")
  Customer {
    people: [streamer.client, helper.client, client],
    leavers: [(spare, spare.new_request("POST", "/logout", "")), (dismissed.client, dismissal)],
    refused: [
      (helper.client, "POST /studios/:studio/helpers"),
      (helper.client, "POST DELETE /studios/:studio/release"),
      (helper.client, "POST /studios/:studio/releases/:id/restore"),
      (helper.client, "/studios/:studio/keys/*"),
      (client, "/studios/*"),
    ],
  }
}

test "each route keeps studios apart" {
  set_time_limit(5m)

  // A streamer may pick any member as a helper, even one who also works in another studio.
  access_test.run(with_server, set_up_customer, [
    :shared_input("POST /studios/:studio/helpers", "name"),
  ])
}

test "no sequence of requests breaks a rule" (seed: request_search.Seed) {
  set_time_limit(5m)
  request_search.run(with_server, seed, set_up_customer)
}

test "nobody else can tell what's in Ann's draft" {
  set_time_limit(5m)
  two_worlds.run(with_server, worlds => {
    (ann, bo) = (sign_up("ann"), sign_up("bo"))
    _ = worlds.secretly(
      owner: ann.client,
      outsiders: [bo.client, anonymous()],
      () => ann.draft("sources/camera", camera),
    )

    for revision in [0, 1] { _ = Person { ..bo, studio: ann.studio }.release(revision) }
  })
}

// two_worlds tries every word of a scene in every input, which is too many once a studio has a
// release and keys. So the next two tests send these requests before and after a secret is made.
fn Person.pry(self) -> List<Text> {
  var replies = List<Reply>()
  for path in ["draft", "draft/check", "draft/changes", "release", "releases", "helpers", "keys"] {
    replies.push(@get(path))
  }

  for path in ["/helping", "/broadcast"] { replies.push(@client.get(path)) }
  for name in ["work", "brb", "out", "new"] {
    replies.push(@get("draft/layouts/{name}/wide"))
    replies.push(@get("draft/transitions/{name}/wide/1"))
    replies.push(@client.get("/broadcast/layouts/{name}/wide"))
    replies.push(@client.get("/broadcast/transitions/{name}/vertical"))
    replies.push(@draft("layouts/{name}", layout("show")))
    replies.push(@delete("draft/layouts/{name}"))
  }

  for revision in 8..=11 { replies.push(@release(revision)) }
  replies.push(@withdraw())
  replies.map(reply => "{reply.status()} {reply.body}")
}

test "Ann's own client, and a helper she dismissed, can't tell that her draft has changed" {
  with_server(() => {
    ann = sign_up("ann")
    hal = ann.add_helper("hal")
    draft_parts(hal)
    expect ann.release(8, `,"layouts":["work"]`).status() == 201
    expect ann.delete("helpers/{hal.id}").status() == 204
    outsiders = [hal, Person { ..ann, client: broadcaster(ann.new_key()) }]
    before = outsiders.map(outsider => outsider.pry())
    expect before[1].count(reply => reply.starts_with("200")) == 2

    _ = ann.draft("scenes/desk", desk(area(0, 0, 1, 1)))
    _ = ann.draft("layouts/new", layout("show"))
    expect ann.delete("draft/layouts/brb").int_at("revision") == 11
    expect ann.rename("desktop", "pc").status() == 200
    expect outsiders.map(outsider => outsider.pry()) == before
  })
}

test "Ann's client can't tell apart marks that withhold the same editions" {
  with_server(() => {
    studio = open_studio(with_pan)
    client = Person { ..studio.ann, client: studio.client }
    unmarked = client.pry()
    studio.bob_marks("code", area(1600, 50, 100, 100))
    expect client.pry() == unmarked

    studio.bob_marks("bank", area(1300, 0, 400, 700))
    marked = client.pry()
    studio.bob_marks("wallet", area(1270, 0, 650, 1080))
    expect marked != unmarked and client.pry() == marked
  })
}

test "Ann's client can't tell what she released before, or that she went back" {
  with_server(() => {
    Studio { ann, bob, client, first, .. } = open_studio()
    outsider = Person { ..ann, client }
    (before, released_at) = (outsider.pry(), ann.get("release").text_at("released_at"))
    _ = bob.draft("scenes/show", scene([desk_layer]))
    expect ann.release(9).status() == 201
    restored = ann.restore(first)
    expect outsider.pry() == before.map(reply => {
      reply
        .replace(first, restored.text_at("release"))
        .replace(released_at, restored.text_at("released_at"))
    })
  })
}

test "nobody else can tell that Ann is on the air" {
  with_server(() => {
    (ann, bo) = (sign_up("ann"), sign_up("bo"))
    draft_parts(ann)
    clients = [bo.client, broadcaster(bo.new_key()), anonymous()]
    outsiders = clients.map(client => Person { ..ann, client })
    before = outsiders.map(outsider => outsider.pry())
    expect ann.release(8).status() == 201
    expect outsiders.map(outsider => outsider.pry()) == before
  })
}
