// Releasing a draft, and going off the air.
import tasks
import server/scenarios { Reply }
import /src/main { crash_and_restart, with_server }
import ./support/bodies { Lid, area, desk, layer, layout, mail, scene, whole }
import ./support/people { Person, Who, broadcaster, sign_up }
import ./support/studio { draft_parts, with_chat }

with scenarios

test "only the streamer releases, and only the revision that they name" {
  with_server(() => {
    ann = sign_up("ann")
    hal = ann.add_helper("hal")
    expect ann.release(0).text_at("error") == "no_layouts"
    draft_parts(hal)
    expect hal.release(8).status() == 403
    for revision in [7, 9] {
      expect ann.release(revision).text_at("error") == "stale_revision"
    }

    expect ann.get("release").status() == 404

    released = ann.release(8)
    expect released.status() == 201 and released.json_at("layouts") == `["work","brb"]`
    expect hal.get("release").body == released.body

    expect hal.withdraw().status() == 403
    expect ann.withdraw().status() == 204
    expect ann.get("release").status() == 404
  })
}

test "a shared scene that breaks one layout stops the release, unless that one is left out" {
  with_server(() => {
    ann = sign_up("ann")
    draft_parts(ann)
    live = ann.release(8)

    logo = layer("logo", "cover", "#ffffff", area(0, 0, 10, 10))
    _ = ann.draft("scenes/badge", scene([]))
    _ = ann.draft("scenes/corner", scene([
      layer("cap", "source", "cap", whole),
      layer("badge", "scene", "badge", whole),
    ]))
    _ = ann.draft("layouts/corner", layout("corner"))
    expect ann.get("draft/check").json_at("safe") == "true"
    _ = ann.draft("scenes/badge", scene([logo]))

    refused = ann.release(12)
    expect refused.status() == 422 and refused.text_at("findings.0.of.layout") == "corner"
    expect refused.text_at("findings.0.faults.0.layer") == "badge/logo"
    expect ann.get("release").body == live.body

    expect ann.release(12, `,"layouts":["work","game"]`).text_at("error") == "unknown_layout"
    expect ann.release(12, `,"layouts":["work"]`).json_at("transitions") == "\{}"
    expect ann.release(12, `,"layouts":["work","brb"]`).text_at("transitions.out.to") == "brb"
  })
}

test "an edit that races a release never goes live unchecked" {
  with_server(() => {
    ann = sign_up("ann")
    hal = ann.add_helper("hal")
    draft_parts(ann)
    client = broadcaster(ann.new_key())
    replies = simulate(only: [], () => tasks.map_index(3, i => match i {
      0 => ann.release(8)
      1 => hal.draft("scenes/desk", desk(area(0, 0, 1, 1)))
      else => ann.release(9)
    }))

    expect replies[1].status() == 200 and replies[2].status() is 409 | 422
    live = client.get("/broadcast/layouts/work/wide")
    if replies[0].status() == 201 {
      expect live.json_at("frames.0.1.clip") == mail
    } else {
      expect replies[0].status() == 409 and live.status() == 404
    }
  })
}

type Action =
  | set_lid(who: Who, lid: Lid)
  | release(who: Who, is_stale: Bool, only_work: Bool)
  | withdraw(Who)
  | dismiss_or_rehire
  | crash

type Actions = List<Action> where it.size <= 12

data OnAir { revision: Int, lid: Lid, only_work: Bool }

// A studio `with_chat`, which Ann has released, and in which only the lid is edited.
data Model { revision: Int, lid: Lid, has_helper: Bool, live: OnAir? }

// Returns the status that the server should answer with.
fn Model.follow(edit self, action: Action) -> Int {
  match action {
    :set_lid(:hal, _) | :release(:hal, _, _) | :withdraw(:hal) if not @has_helper => 404
    :release(:hal, _, _) | :withdraw(:hal) => 403
    :set_lid(_, lid) => {
      @lid = lid
      @revision += 1
      200
    }
    :release(_, is_stale, only_work) => {
      if is_stale { return 409 }
      if not @lid.hides_mail { return 422 }
      @live = OnAir { revision: @revision, lid: @lid, only_work }
      201
    }
    :withdraw(_) => {
      @live = none
      204
    }
    :dismiss_or_rehire => {
      @has_helper = not @has_helper
      if @has_helper { 201 } else { 204 }
    }
    :crash => 200
  }
}

fn send(action: Action, ann: Person, hal: Person, model: Model) -> Reply {
  crew = [ann, hal]
  match action {
    :set_lid(who, lid) => {
      body = desk(area(1500, 0, 420, lid.height), lid.opacity)
      crew[Int(who)].draft("scenes/desk", body)
    }
    :release(who, is_stale, only_work) => {
      revision = if is_stale { model.revision - 1 } else { model.revision }
      crew[Int(who)].release(revision, if only_work { `,"layouts":["work"]` } else { "" })
    }
    :withdraw(who) => crew[Int(who)].withdraw()
    :dismiss_or_rehire if model.has_helper => ann.delete("helpers/{hal.id}")
    :dismiss_or_rehire => ann.client.post(ann.at("helpers"), `{"name":"hal"}`)
    :crash => {
      crash_and_restart()
      ann.get("draft")
    }
  }
}

test "the client always gets the last safe draft that the streamer released" (actions: Actions) {
  set_time_limit(2m)
  with_server(() => {
    ann = sign_up("ann")
    hal = ann.add_helper("hal")
    draft_parts(ann, with_chat)
    client = broadcaster(ann.new_key())
    expect ann.release(11).status() == 201
    released = OnAir { revision: 11, lid: :exact, only_work: false }
    var model = Model { revision: 11, lid: :exact, has_helper: true, live: released }
    for action in actions {
      reply = send(action, ann, hal, model)
      expect reply.status() == model.follow(action)
      expect ann.get("draft").int_at("revision") == model.revision

      work = client.get("/broadcast/layouts/work/wide")
      chat = client.get("/broadcast/layouts/chat/wide")
      if model.live is some(live) {
        expect client.get("/broadcast").int_at("revision") == live.revision
        expect work.json_at("frames.0.1.clip") == area(1500, 0, 420, live.lid.height)
        expect work.int_at("frames.0.1.opacity") == 100
        expect chat.status() == if live.only_work { 404 } else { 200 }
      } else {
        expect work.status() == 404 and chat.status() == 404
      }
    }
  })
}
